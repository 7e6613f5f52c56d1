// These tests break each rule in `State.rules` on purpose. The routes never do, so nothing else
// would notice if a rule were weakened.
import server/members
import ./bench
import ./exercise { Budget, Plan }
import ./job { Job }
import ./model { Design, PartDesign }
import ./saving { change_workshop }
import ./samples {
  dew_pump, faults, hood, kettle, kettle_design, lamps, lamps_plan, loom, mood_lamp, probe, remove,
  run, ship, swap, tear_down, whistle,
}

// Returns whether the rules let this user make this edit, in a State where Ann has begun.
fn is_allowed(user_id: Str, make_edit: fn(edit State), role: Int = 0) -> Bool {
  var before = State {}
  before.models.put("fog-kettle", kettle())
  before.workshops.put("ann", Private("ann", Workshop()))
  var after = copy before, tx = saved_state.fake_tx(user_id, Moment.epoch(), role)
  make_edit(edit after)
  saved_state.run_rules(before, after, edit tx)
  tx.broken_rule is none
}

test "a volunteer can't add a model or remove one" {
  expect not is_allowed("ann", state => state.models.put("other", kettle()))
  expect not is_allowed("ann", state => state.models.remove("fog-kettle"))
}

test "even a lead technician can't change a model" {
  expect not is_allowed("lead", state => state.models.put("fog-kettle", loom()), lead_role)
  expect not is_allowed("lead", state => state.models.remove("fog-kettle"), lead_role)
}

fn add_models(edit state: State, count: Int) {
  model = kettle()
  for number in 0..count { state.models.put("{number}", model) }
}

test "the catalog holds 1,000 models" {
  expect is_allowed("lead", state => add_models(edit state, 999), lead_role)
  expect not is_allowed("lead", state => add_models(edit state, 1_000), lead_role)
}

test "only a lead technician sets an exercise, and nobody removes one" {
  expect is_allowed("lead", state => state.exercises.put("lamps", lamps()), lead_role)
  expect not is_allowed("ann", state => state.exercises.put("lamps", lamps()))

  var before = State {}
  before.exercises.put("lamps", lamps())
  expect broken_from(before, 0, state => state.exercises.remove("lamps"))
    == "an exercise never changes"
}

test "a volunteer changes only their own workshop" {
  expect is_allowed("ann", state => state.workshops.remove("ann"))
  expect is_allowed("bo", state => state.workshops.put("bo", Private("bo", Workshop())))
  expect not is_allowed("bo", state => state.workshops.remove("ann"))
  expect not is_allowed("bo", state => state.workshops.put("bo", Private("ann", Workshop())))
}

test "a volunteer adds only to their own journal and shipments" {
  expect broken_by(9, state => visit(edit state, 9, _ => {})) is none
  expect broken_by(1, state => {
    add_history(edit state, "bo", 1)
    state.journal.remove(("bo", 1))
  }) == "a volunteer changes only their own rows"

  expect broken_by(1, state => {
    add_history(edit state, "bo", 1)
    state.shipments.remove(("bo", 1))
  }) == "a volunteer changes only their own rows"
}

fn at_hour(hours: Int) -> Tx { saved_state.fake_tx("ann", Moment.epoch() + 1h * hours) }

// Changes Ann's workshop as a route does.
fn visit(edit state: State, hours: Int, change: fn(edit Workshop)) {
  change_workshop(edit state, at_hour(hours), 1h, change)
}

// This doesn't count the jobs, so that only the rule can stop one past the limit.
fn book(edit workshop: Workshop, jobs: [Job], hours: Int) {
  workshop.book(jobs, Moment.epoch() + 1h * hours, 1h, job_count: 0) catch _ {
    panic("the jobs can be done")
  }
}

fn take_kettle(edit workshop: Workshop, dead: Int) {
  _ = workshop.receive(kettle(), faults([dead])) catch _ { panic("the rack has room") }
}

// Ann has shipped kettle 2 at hour 1, and it's due back at 25. Her other jobs end at 2, 8 and 9.
fn game_so_far(dead: Int = whistle) -> State {
  var state = State {}
  state.models.put("fog-kettle", kettle())
  visit(edit state, 0, workshop => {
    for _ in 0..3 { take_kettle(edit workshop, dead) }
    book(edit workshop, [ship(2), remove(hood), run(1, :soak), ship(3)], 0)
  })

  visit(edit state, 1, _ => {})
  state
}

// Returns the first rule that this edit to that game breaks.
fn broken_by(hours: Int, make_edit: fn(edit State)) -> Text? {
  broken_from(game_so_far(), hours, make_edit)
}

fn broken_from(before: State, hours: Int, make_edit: fn(edit State)) -> Text? {
  var after = copy before, tx = at_hour(hours)
  make_edit(edit after)
  saved_state.run_rules(before, after, edit tx)
  (tx.broken_rule?.text()).map(line => copy Str(line))
}

fn row<T: Copy + Owned>(stored: Private<T>?) -> T {
  copy access.writer_for(at_hour(0)).open(stored else panic("the game has that row"))
}

fn put_workshop(edit state: State, workshop: Workshop) {
  state.workshops.put("ann", Private("ann", workshop))
}

test "a workshop can't be replaced by a new one, or by one whose parts have other conditions" {
  rule = "a part keeps its condition, and never returns once it has left"
  expect broken_by(
    1,
    state => visit(edit state, 1, workshop => take_kettle(edit workshop, hood + 2)),
  ) is none
  expect broken_by(1, state => put_workshop(edit state, Workshop())) == rule
  expect broken_by(
    1,
    state => put_workshop(edit state, row(game_so_far(dew_pump).workshops.get("ann"))),
  ) == rule
}

test "a workshop can't be put back to before a machine was shipped" {
  var earlier = Workshop()
  for _ in 0..3 { take_kettle(edit earlier, whistle) }
  book(edit earlier, [ship(2), remove(hood), run(1, :soak), ship(3)], 0)
  expect broken_by(1, state => put_workshop(edit state, earlier))
    == "a part keeps its condition, and never returns once it has left"
}

test "a finished job can't be edited" {
  expect broken_by(1, state => {
    entry = row(state.journal.get(("ann", 1)))
    state.journal.put(("ann", 1), Private("ann", Entry { ..entry, hours: 0 }))
  }) == "a finished job never changes"
}

fn settle(edit state: State, hours: Int) {
  var shipment = row(state.shipments.get(("ann", 2)))
  visit(edit state, hours, workshop => workshop.settle(edit shipment))
  state.shipments.put(("ann", 2), Private("ann", shipment))
}

test "a shipment can be settled, but can't be given other parts or go back into use" {
  expect broken_by(25, state => settle(edit state, 25)) is none
  expect broken_by(25, state => {
    other = row(game_so_far(dew_pump).shipments.get(("ann", 2)))
    state.shipments.put(("ann", 2), Private("ann", other))
  }) == "a shipment changes only as its fate becomes known"

  in_use = row(game_so_far().shipments.get(("ann", 2)))
  var settled = copy in_use
  settled.settle()
  expect not in_use.goes_on_from(settled)
}

test "a volunteer's rows can't be deleted while they have an account" {
  var joining = at_hour(0)
  id = members.add_account(edit joining, "ann", members.no_password(), database).to_member().id
  var before = State {}
  before.workshops.put(id, Private(id, Workshop()))
  add_history(edit before, id, 1)
  before.scorecards.put((id, "lamps"), Private(id, Scorecard { name: "ann" }))

  var after = copy before, tx = saved_state.fake_tx(id, Moment.epoch())
  match each(0..4) {
    0 => after.workshops.remove(id)
    1 => after.journal.remove((id, 1))
    2 => after.scorecards.remove((id, "lamps"))
    else => after.shipments.remove((id, 1))
  }

  has_account = each(true, false)
  if has_account { tx.members = joining.members }
  saved_state.run_rules(before, after, edit tx)
  expect tx.broken_rule?.text()
    == if has_account {
      some("a volunteer's rows are deleted only after their account")
    } else {
      none
    }
}

const true_result = "a job finishes once its time is up, with its true result"

test "a job can't finish early" {
  expect broken_by(8, state => visit(edit state, 8, _ => {})) is none
  expect broken_by(7, state => visit(edit state, 8, _ => {})) == true_result
}

test "a job can't be given a false result" {
  expect broken_by(8, state => {
    visit(edit state, 8, _ => {})
    entry = row(state.journal.get(("ann", 3)))
    state.journal.put(("ann", 3), Private("ann", Entry { ..entry, symptoms: [] }))
  }) == true_result
}

test "a machine can't be shipped without a record, with other parts, or already settled" {
  expect broken_by(9, state => {
    visit(edit state, 9, _ => {})
    var shipment = row(state.shipments.get(("ann", 3)))
    shipment.settle()
    match each(0..3) {
      0 => state.shipments.remove(("ann", 3))
      1 => state.shipments.put(
        ("ann", 3),
        Private("ann", Shipment(3, "fog-kettle", [], Moment.epoch() + 9h, 1h)),
      )
      else => state.shipments.put(("ann", 3), Private("ann", shipment))
    }
  }) == true_result
}

test "an entry or a shipment can't be made up, or come ahead of its turn" {
  number = each(3, 9)
  expect broken_by(9, state => {
    add_history(edit state, "ann", number)
    if each(true, false) {
      state.journal.remove(("ann", number))
    } else {
      state.shipments.remove(("ann", number))
    }
  }) == "a job is done in its turn"
}

// Returns the rule that's broken if Ann cancels her queue, and these jobs are done off the record.
fn broken_by_unrecorded(jobs: [Job]) -> Text? {
  broken_by(1, state => visit(edit state, 1, workshop => {
    _ = workshop.cancel_from(2)
    book(edit workshop, jobs, 1)
    while workshop.finish_job(Moment.epoch() + 99h, 1h) is not none {}
  }))
}

test "no part moves or leaves, and nothing is learned, without a job in the journal" {
  expect broken_by_unrecorded([]) is none
  for job in [remove(hood), swap(3, 21), tear_down(1), ship(1)] {
    expect broken_by_unrecorded([job]) == "a part moves or leaves only by a finished job"
  }

  for job in [run(1, :soak), probe(3, :soak)] {
    expect broken_by_unrecorded([job]) == "only a finished test adds to the evidence"
  }

  // This shows nothing new, but its hour is on the tally.
  expect broken_by_unrecorded([run(1)]) == "the tally adds up"
}

const stays_queued = "a job stays queued until it's done, canceled or skipped"

test "a job can't be dropped once its time is up" {
  var workshop = row(game_so_far().workshops.get("ann"))
  _ = workshop.cancel_from(3)
  expect broken_by(7, state => put_workshop(edit state, workshop)) is none
  expect broken_by(8, state => put_workshop(edit state, workshop)) == stays_queued
}

test "a queued job can't be exchanged for another" {
  var other = State {}
  visit(edit other, 0, workshop => {
    for _ in 0..3 { take_kettle(edit workshop, whistle) }
    book(edit workshop, [ship(2), run(1), run(1, :soak), ship(3)], 0)
  })

  visit(edit other, 1, _ => {})
  expect broken_by(1, state => put_workshop(edit state, row(other.workshops.get("ann"))))
    == stays_queued
}

fn skip(edit workshop: Workshop, number: Int, hours: Int, hour: Duration = 1h) {
  workshop.skip(number, Moment.epoch() + 1h * hours, hour) catch _ { panic("it can be skipped") }
}

test "a job can be skipped at any pace, even as the one ahead of it finishes" {
  (number, hours) = each((2, 1), (3, 1), (4, 1), (3, 7))
  hour = each(1ms, 1001us, 1h, 24h)
  expect broken_by(hours, state => {
    visit(edit state, hours, workshop => skip(edit workshop, number, hours, hour))
  }) is none
}

test "a job can't be skipped once its time is up" {
  var workshop = row(game_so_far().workshops.get("ann"))
  skip(edit workshop, 2, hours: 2)
  expect broken_by(2, state => put_workshop(edit state, workshop)) == stays_queued
}

test "the jobs behind a skipped one can't start early or late, or take no time" {
  (hours, hour) = each((0, 1h), (2, 1h), (1, 0s))
  expect broken_by(1, state => {
    visit(edit state, 1, workshop => skip(edit workshop, 2, hours, hour))
  }) == stays_queued
}

test "a skipped job can't be put back" {
  number = each(2, 3, 4)
  var before = game_so_far()
  unskipped = row(before.workshops.get("ann"))
  visit(edit before, 1, workshop => skip(edit workshop, number, hours: 1))
  expect broken_from(before, 1, state => put_workshop(edit state, unskipped)) == stays_queued
}

test "a machine's fate can't be known early, or counted without being known" {
  expect broken_by(24, state => settle(edit state, 24))
    == "a machine's fate isn't known before its time"
  expect broken_by(25, state => {
    var shipment = row(state.shipments.get(("ann", 2)))
    visit(edit state, 25, workshop => workshop.settle(edit shipment))
  }) == "the tally adds up"
}

test "a machine can't have fewer covers than the catalog gives it" {
  design = kettle_design()
  bare =
    Model(Design { ..design, parts: design.parts.map(part => PartDesign { ..part, under: [] }) })
  expect broken_by(1, state => visit(edit state, 1, workshop => {
    _ = workshop.receive(bare, faults([whistle])) catch _ { panic("the rack has room") }
  })) == "a machine is of a model in the catalog"
}

// Ann's game with this many jobs in all, of which three are queued.
fn game_with_jobs(count: Int) -> State {
  var state = game_so_far()
  for number in 0..count - 4 { add_history(edit state, "ann", -number) }
  state
}

test "no job can be accepted past a volunteer's 5,000, even as others finish" {
  (count, hours) = (each(4_999, 5_000), each(1, 8))
  before = game_with_jobs(count)
  expect broken_from(before, hours, state => {
    visit(edit state, hours, workshop => book(edit workshop, [run(1)], hours))
  }) == if count < 5_000 { none } else { some("no job is accepted past a volunteer's limit") }
}

test "a volunteer who was already past the limit keeps their jobs, and can finish or cancel them" {
  before = game_with_jobs(5_050)
  expect broken_from(
    before,
    1,
    state => visit(edit state, 1, workshop => _ = workshop.cancel_from(4)),
  ) is none
  expect broken_from(before, 9, state => {
    visit(edit state, 9, _ => {})
    expect state.journal.count_under("ann") == 5_050
  }) is none
}

const fair_attempt = "an attempt has just its lot and its hours, and leaves what's set aside alone"

fn start(edit state: State, exercise: Exercise) {
  _ = bench.start_with_scorecard(edit state, at_hour(9), 1h, exercise, "ann") catch _ {
    panic("the bench is free")
  }
}

fn game_with_lamps() -> State {
  var state = game_so_far()
  state.exercises.put("lamps", lamps())
  state
}

// Ann starts at hour 9, and sets aside kettle 1 and its hood.
fn game_in_attempt() -> State {
  var state = game_with_lamps()
  start(edit state, lamps())
  state
}

test "an attempt can't begin with other hours or faults than the lead set" {
  plan = lamps_plan()
  changed = each(
    plan,
    Plan { ..plan, name: "unset" },
    Plan { ..plan, hours: 11 },
    Plan { ..plan, lot: plan.lot.reversed() },
  )
  exercise = Exercise(changed, [kettle()])
  expect broken_from(game_with_lamps(), 9, state => start(edit state, exercise))
    == if changed == plan { none } else { some(fair_attempt) }
}

test "an attempt can't take in a donation, even one that's just like the lot's next machine" {
  expect broken_from(game_in_attempt(), 9, state => visit(edit state, 9, workshop => {
    _ = workshop.receive_from_lot(kettle()) catch _ { panic("the lot has a kettle") }
  })) is none

  expect broken_from(game_in_attempt(), 9, state => {
    visit(edit state, 9, workshop => take_kettle(edit workshop, mood_lamp))
  }) == fair_attempt
}

test "what's set aside can't be worked on off the record" {
  var before = game_with_lamps()
  visit(edit before, 9, _ => {})
  var other = copy before
  visit(edit other, 9, workshop => {
    book(edit workshop, [probe(dew_pump, :soak)], 9)
    _ = workshop.finish_job(Moment.epoch() + 99h, 1h)
  })

  start(edit before, lamps())
  start(edit other, lamps())
  expect broken_from(before, 9, state => put_workshop(edit state, row(other.workshops.get("ann"))))
    == fair_attempt
}

test "a part that's set aside can't be given another condition" {
  var other = game_so_far(dew_pump)
  start(edit other, lamps())
  expect broken_from(
    game_in_attempt(),
    9,
    state => put_workshop(edit state, row(other.workshops.get("ann"))),
  ) == "a part keeps its condition, and never returns once it has left"
}

const true_scorecard = "an exercise is tried once, and its result is that attempt's"

fn put_scorecard(edit state: State, exercise: Str, card: Scorecard) {
  state.scorecards.put((card.name, exercise), Private(card.name, card))
}

test "a result can't be made up, improved, or closed while its attempt is open" {
  fresh = Scorecard { name: "ann" }
  (exercise, card) = each(
    ("bells", Scorecard { ..fresh, is_open: false }),
    ("lamps", Scorecard { ..fresh, tally: workshop.Tally { held_up: 1 } }),
    ("lamps", Scorecard { ..fresh, is_open: false }),
  )
  expect broken_from(game_in_attempt(), 9, state => put_scorecard(edit state, exercise, card))
    == true_scorecard
  expect broken_by(1, state => put_scorecard(edit state, "lamps", Scorecard { name: "bo" }))
    == "a volunteer changes only their own rows"
}

test "a result can't leave out a job, or stay open after its attempt" {
  var before = game_in_attempt()
  visit(edit before, 9, workshop => {
    tag = workshop.receive_from_lot(kettle()) catch _ { panic("the lot has a kettle") }
    book(edit workshop, [run(tag)], 9)
  })

  expect broken_from(before, 10, state => visit(edit state, 10, _ => {})) is none
  expect broken_from(before, 10, state => {
    visit(edit state, 10, _ => {})
    put_scorecard(edit state, "lamps", Scorecard { name: "ann" })
  }) == true_scorecard

  expect broken_from(before, 10, state => visit(edit state, 10, workshop => {
    _ = workshop.finish_attempt() catch _ { panic("the bench is free") }
  })) == true_scorecard
}

test "an exercise can't be tried again" {
  var before = game_in_attempt()
  _ = bench.finish_with_scorecard(edit before, at_hour(9), 1h)
  expect broken_from(before, 9, state => {
    state.scorecards.remove(("ann", "lamps"))
    start(edit state, lamps())
  }) == true_scorecard
}

type SpareJobs = Int where -1_100 <= it <= 100

test "an attempt can be started just if each of its hours could be spent" (
  hours: Budget,
  spare: SpareJobs,
) {
  exercise = Exercise(Plan { ..lamps_plan(), hours }, [kettle()])
  var before = game_with_jobs(5_000 - hours - spare)
  before.exercises.put("lamps", exercise)

  // A route that didn't count the jobs would be stopped.
  expect broken_from(before, 9, state => {
    visit(edit state, 9, workshop => {
      workshop.start_attempt(exercise, was_tried: false, job_count: 0) catch _ {
        panic("the bench is free")
      }
    })

    put_scorecard(edit state, "lamps", Scorecard { name: "ann" })
  })
    == if spare >= 0 {
      none
    } else {
      some("an attempt starts with a job left for each of its hours")
    }

  if spare >= 0 {
    start(edit before, exercise)
  } else {
    expect bench.start_with_scorecard(edit before, at_hour(9), 1h, exercise, "ann") fails _
  }
}
