// Plays whole games on the stored state and on plain_game.tests side by side, and compares all that
// a volunteer would see. The models, exercises and moves come from generated_games.tests.
import random
import server/saved_state { Tx }
import ../access
import ../bench
import ../evidence { Condition }
import ../exercise { Exercise, Plan, PlannedMachine }
import ../job { Job }
import ../model { Design, Model }
import ../samples { kettle_design, loom_design, tear_down }
import ../saving { after, change_workshop, finish_next_job, settle }
import ../state { State }
import ../views
import ../workshop { Suspect, Tally, Workshop }
import ./generated_games { draw_conditions, draw_design, draw_jobs, draw_plan }
import ./plain_game { Done, Place, Plain }

data Planned { number: Int, job: Job, ends: Int }
data Sent { number: Int, ends: Int, faults: List<(Int, Condition)> }

data OpenAttempt { name: Text, hours: Int, lot: List<PlannedMachine> }

type Skip = moved_up | changed_hours | needed_later

// The stored game and a plain one, side by side. Times are in hours.
type Match {
  state: State = State {},
  plain: Plain = Plain(),
  now: Int = 0,
  queue: List<Planned> = [],
  last_number: Int = 0,
  journal: List<(Planned, Done)> = [],
  sent: Map<Int, Sent> = Map(),
  open: OpenAttempt? = none,
  tried: List<Text> = [],
  booked_in: Map<Int, Text> = Map(),  // the exercise of each job that has one
  over_budget: Int = 0,
  skips: List<Skip> = [],
}

fn hour_of(time: Moment) -> Int { (time - Moment.epoch()).seconds() / 3_600 }

// Saves a change unless it's refused. No rule on the saved data may object to it.
fn Match.change(edit self, edit_state: fn(edit State, Tx) -> Bool) -> Bool {
  var state = copy @state, tx = after(1h * @now)
  if not edit_state(edit state, tx) { return false }
  saved_state.run_rules(@state, state, edit tx)
  expect tx.broken_rule?.text() is none
  @state = state
  true
}

// Makes a request as a route does, and returns whether it was accepted.
fn Match.request(edit self, change: fn(edit Workshop, Moment) -> Bool) -> Bool {
  @change(
    (state, tx) => change_workshop(edit state, tx, 1h, workshop => change(edit workshop, tx.now))
  )
}

fn Match.donate(edit self, design: Design, conditions: [Condition]) {
  expect @plain.donate(design, conditions) == @request((workshop, _) => {
    _ = workshop.receive(
      Model(design) catch _ { panic("the design is valid") },
      conditions,
    ) catch _ {
      return false
    }

    true
  })
}

fn Match.take_from_lot(edit self, design: Design) {
  is_taken = @request((workshop, _) => {
    _ = workshop.receive_from_lot(Model(design) catch _ { panic("the design is valid") }) catch _ {
      return false
    }

    true
  })

  edit open = @open else panic("an attempt is open")
  at = open.lot.find_where(machine => machine.model == design.name) else {
    expect not is_taken
    return
  }

  listed = Map.of(open.lot[at].faults, fault => (fault.part, fault.condition))
  expect is_taken
    == @plain.donate(design, design.parts.map(part => listed.get(part.name) else :sound))
  if is_taken { _ = open.lot.remove(at) }
}

fn Match.start(edit self, plan: Plan) {
  is_allowed = not @tried.has(plan.name) and @open is none and @queue == []
  expect is_allowed == @change((state, tx) => {
    exercise = state.exercises.get(plan.name) else panic("it was set")
    _ = bench.start_with_scorecard(edit state, tx, 1h, exercise, "ann") catch _ { return false }
    true
  })

  if not is_allowed { return }
  @plain.set_aside()
  @tried.push(plan.name)
  @open = OpenAttempt { name: plan.name, hours: plan.hours, lot: plan.lot }
}

fn Match.finish(edit self) {
  is_allowed = @open is not none and @queue == []
  expect is_allowed == @change((state, tx) => {
    _ = bench.finish_with_scorecard(edit state, tx, 1h) catch _ { return false }
    true
  })

  if not is_allowed { return }
  @plain.bring_back()
  @open = none
}

// Counts the jobs and fates of an attempt, or all of them.
fn Match.tally(self, exercise: Text? = none) -> Tally {
  rows = @journal.filter(row => exercise is none or @booked_in.get(row.0.number) == exercise)
  sent = @sent.values().filter(each => rows.any(row => row.0.number == each.number))
  known = sent.filter(each => each.ends <= @now)
  Tally {
    bench_hours: rows.sum(row => row.1.hours),
    torn_down: rows.count(row => row.0.job is :tear_down(_)),
    shipped: sent.size,
    came_back: known.count(each => each.faults != []),
    held_up: known.count(each => each.faults == []),
  }
}

fn Match.hours_left(self) -> Int? {
  open = try @open
  var planned = copy @plain, left = open.hours - @tally(open.name).bench_hours
  for each in @queue {
    left -= planned.work(each.job)?.hours else panic("it was accepted")
  }

  left
}

// The plain game as it will be once the queue is empty.
fn Match.planned(self) -> Plain {
  var planned = copy @plain
  for each in @queue { expect planned.work(each.job) is not none }
  planned
}

fn Match.book(edit self, jobs: [Job]) {
  var planned = @planned(), added = List<Planned>(), ends = @queue.last()?.ends else @now
  for job in jobs {
    ends += planned.work(job)?.hours else break
    added.push(Planned { number: @last_number + added.size + 1, job, ends })
  }

  is_over = @hours_left() is some(left) and ends - (@queue.last()?.ends else @now) > left
  if is_over { @over_budget += 1 }
  is_allowed = added.size == jobs.size and @queue.size + jobs.size <= 100 and not is_over
  job_count = @journal.size + @queue.size
  expect is_allowed == @request((workshop, now) => {
    workshop.book(jobs, now, 1h, job_count) catch _ { return false }
    true
  })

  if is_allowed {
    @last_number += added.size
    for each in added { @booked_in[each.number] = @open?.name else break }
    @queue.append(added)
  }
}

fn Match.cancel(edit self, number: Int) {
  is_queued = @queue.any(each => each.number == number)
  expect is_queued == @request((workshop, _) => workshop.cancel_from(number))
  if is_queued { @queue.retain(each => each.number < number) }
}

fn Match.skip(edit self, number: Int) {
  is_skipped = @request((workshop, now) => {
    workshop.skip(number, now, 1h) catch _ { return false }
    true
  })

  expect is_skipped == @skip_in_plain_game(number)
}

// Plays the queue as if that job had never been in it.
fn Match.skip_in_plain_game(edit self, number: Int) -> Bool {
  var rest = @queue.filter(each => each.number != number)
  if rest.size == @queue.size { return false }

  var with_it = copy @plain, old_hours = Map<Int, Int>()
  for each in @queue {
    old_hours[each.number] = with_it.work(each.job)?.hours else panic("it was accepted")
  }

  var without_it = copy @plain, ends = @now, total = 0
  for edit each in rest {
    done = without_it.work(each.job) else {
      @skips.push(:needed_later)
      return false
    }

    if each.number > number { each.ends = ends + done.hours }
    ends = each.ends
    total += done.hours
  }

  if @open is some(open) and @tally(open.name).bench_hours + total > open.hours { return false }

  if rest.any(each => each.number > number) { @skips.push(:moved_up) }
  if total != rest.sum(each => old_hours[each.number]) { @skips.push(:changed_hours) }
  @queue = rest
  true
}

// Lets time pass in the plain game. The stored one catches up at its next change.
fn Match.wait(edit self, hours: Int) {
  @now += hours
  while @queue.first() is some(first) and first.ends <= @now {
    next = @queue.remove(0)
    done = @plain.work(next.job) else panic("the plain game accepted it")
    if done.shipped is some(parts) and next.job is :ship(ship) {
      all = parts.map(serial => (serial, @plain.pieces[serial].condition))
      found = all.filter(part => part.1 is not :sound).sorted_by(part => part.0)
      lasts = if found.any(part => part.1 is :dead) { 24 } else if found.size > 0 { 72 } else { 96 }
      @sent[ship.machine] = Sent { number: next.number, ends: next.ends + lasts, faults: found }
    }

    @journal.push((next, done))
  }
}

fn Match.workshop(self) -> Workshop { access.workshop(@state, access.writer_for(after(0h))) }

// Does what the two background tasks would. Either of them may go first.
fn Match.catch_up(edit self, settles_first: Bool) {
  if settles_first { @settle_all() }
  while @workshop().queue.next_finish() is some(due) and hour_of(due) <= @now {
    _ = @change((state, tx) => {
      finish_next_job(edit state, tx, 1h)
      true
    })
  }

  @settle_all()
}

fn Match.settle_all(edit self) {
  for (_, machine), stored in Map.of_pairs(@state.shipments.all().to_list()) {
    due = access.writer_for(after(0h)).open(stored).settles_at() else continue
    if hour_of(due) > @now { continue }
    _ = @change((state, tx) => {
      settle(edit state, tx, 1h, machine)
      true
    })
  }
}

fn Plain.expect_suspects(self, place: Place, shown: [Suspect]) {
  clues = @clues()
  expect shown.all(suspect => suspect.clues == clues.count(clue => clue.1.has(suspect.serial)))
  open = @at(place).map(serial => (serial, @could_be(serial))).filter(part => part.1 != [:sound])
  expect open == shown.sorted_by(suspect => suspect.serial).map(suspect => {
    (
      suspect.serial,
      if suspect.is_certain { suspect.could_be } else { suspect.could_be + [:sound] },
    )
  })
}

fn Match.expect_same_workshop(self) {
  shown = views.whole(@workshop())
  expect shown.machines.map(machine => machine.machine) == @plain.rack.keys()
  for machine in shown.machines {
    place = Place.inside(machine.machine)
    expect machine.parts.map(part => part.serial).sorted() == @plain.at(place)
    expect machine.parts.all(part => part.under.sorted() == @plain.in_the_way(part.serial, place))
    expect machine.last_run.symptoms == @plain.last_symptoms[machine.machine]
    @plain.expect_suspects(place, machine.suspects)
    expect machine.clues.map(clue => (clue.load, clue.parts.sorted()))
      == @plain.clues().filter(clue => @plain.at(place).any(serial => clue.1.has(serial)))
  }

  expect shown.shelf.parts.map(part => part.serial) == @plain.at(:shelf)
  @plain.expect_suspects(:shelf, shown.shelf.suspects)
  expect @queue == shown.queue.map(each => Planned {
    number: each.number,
    job: each.job,
    ends: hour_of(each.finishes_at),
  })

  expect shown.tally == @tally()
  expect shown.attempt?.hours_left == @hours_left()
  expect shown.attempt?.lot_left == @open?.lot.map(machine => machine.model)
}

fn Match.expect_same_results(self) {
  expect @state.scorecards.size() == @tried.size
  for name in @tried {
    shown = access.scorecard(@state, access.writer_for(after(0h)), name)?.view("ann")
      else panic("it was tried")
    is_out = @sent.any((_, each) => @booked_in.get(each.number) == name and each.ends > @now)
    expect shown.tally == @tally(name)
    expect shown.status
      == if @open?.name == name { :open } else if is_out { :waiting } else { :done }
  }
}

fn Match.expect_same_history(self) {
  viewer = access.writer_for(after(0h))
  entries = @state.journal.all().values().map(stored => viewer.open(stored))
  expect entries.size == @journal.size and @state.shipments.size() == @sent.size
  for at, (planned, done) in @journal {
    entry = entries[at]
    expect planned
      == Planned { number: entry.number, job: entry.job, ends: hour_of(entry.finished_at) }
    expect entry.exercise == @booked_in.get(planned.number)
    expect (entry.hours, entry.symptoms) == (done.hours, done.symptoms)
    expect entry.reading.map(reading => (reading.parts, reading.passed)) == done.reading
  }

  for machine, sent in @sent {
    report = viewer.open(@state.shipments.get(("ann", machine)) else panic("it was sent")).report()
    faults = report.faults.map(part => (part.serial, part.condition)).sorted_by(part => part.0)
    expect report.exercise == @booked_in.get(sent.number)
    if sent.ends > @now {
      expect report.status is :in_use and faults == []
    } else {
      expect report.status == if sent.faults == [] { :held_up } else { :came_back }
      expect faults == sent.faults and report.settled_at.map(hour_of) == sent.ends
    }
  }
}

// Donations, bookings, cancellations and skips come in any order, while the background tasks are
// often late. A game has two models, so that parts of one are offered to the other.
fn play(seed: u64, exercises: Int = 0, has_skips: Bool = false) -> Match {
  var rng = random.new(seed), game = Match {}
  first = match rng.below(6) {
    0 => kettle_design()
    1 => loom_design()
    else => draw_design(edit rng, "first")
  }

  catalog = [first, first, draw_design(edit rng, "second")]
  for design in catalog { game.state.models.put(design.name, Model(design)) }
  plans = List.filled_by(exercises, at => draw_plan(edit rng, "e{at}", catalog))
  for plan in plans {
    game.state.exercises.put(plan.name, Exercise(plan, game.state.models.all().values()))
  }

  for _ in 0..60 {
    if exercises > 0 { game.try_exercises(edit rng, plans) }
    match rng.below(12) {
      0 | 1 => {
        design = catalog[rng.below(3)]
        if game.open is none {
          game.donate(design, draw_conditions(edit rng, design))
        } else {
          game.take_from_lot(design)
        }
      }
      2 => game.cancel(game.last_number - rng.below(6))
      3..=5 => game.wait(rng.below(if rng.below(4) == 0 { 100 } else { 8 }))
      else => game.book(draw_jobs(edit rng, game.planned()))
    }

    game.wait(0)  // Binning takes no time.
    if has_skips { game.try_skips(edit rng) }
    if rng.below(3) == 0 {
      game.catch_up(settles_first: rng.below(2) == 0)
      game.expect_same_workshop()
      game.expect_same_history()
      game.expect_same_results()
    }
  }

  game.wait(10_000)
  game.catch_up(settles_first: false)
  game.expect_same_workshop()
  game.expect_same_history()
  game.expect_same_results()
  game
}

// Now and then starts or finishes an attempt, usually at the moment that the bench is free.
fn Match.try_exercises(edit self, edit rng: random.Rng, plans: [Plan]) {
  if rng.below(8) > 0 { return }
  if rng.below(4) > 0 { @wait((@queue.last()?.ends else @now) - @now) }
  if rng.below(3) == 0 { @finish() } else { @start(plans[rng.below(plans.size)]) }
}

// Now and then skips a job. A teardown is sometimes queued first, since its hours depend on the
// removals and fittings ahead of it.
fn Match.try_skips(edit self, edit rng: random.Rng) {
  if rng.below(2) > 0 { return }
  if rng.below(6) == 0 and @planned().rack.keys().last() is some(tag) { @book([tear_down(tag)]) }
  @wait(0)
  @skip(@last_number - rng.below(6))
  @wait(0)
}

test "a whole game with generated models matches the plain version" (seed: u64) { _ = play(seed) }

test "generated games get as far as every kind of job, result and fate" {
  games = List.filled_by(20, seed => play(u64(seed)))
  rows = games.flat_map(game => game.journal)
  expect rows.count(row => row.1.symptoms?.is_empty() == true) >= 5
  expect rows.count(row => row.1.symptoms?.is_empty() == false) >= 5
  expect rows.count(row => row.1.reading is some((parts, true)) and parts.size > 1) >= 5
  expect rows.count(row => row.1.reading is some((parts, false)) and parts.size > 1) >= 5
  expect rows.count(row => row.0.job is :fit(_)) >= 5
    and rows.count(row => row.0.job is :swap(_)) >= 5
  expect rows.count(row => row.0.job is :bin(_)) >= 5
    and rows.count(row => row.0.job is :tear_down(_)) >= 5
  tallies = games.map(game => game.workshop().tally)
  expect tallies.sum(tally => tally.came_back) >= 5 and tallies.sum(tally => tally.held_up) >= 5
}

test "a whole game with exercises matches the plain version" (seed: u64) {
  _ = play(seed, exercises: 3)
}

test "generated games get as far as a second attempt, the end of a budget, and a shipment" {
  games = List.filled_by(30, seed => play(u64(seed), exercises: 3))
  expect games.count(game => game.tried.size > 1) >= 5
  expect games.count(game => game.over_budget > 0) >= 5
  expect games.count(game => game.tried.any(name => game.tally(name).shipped > 0)) >= 5
}

test "a whole game with skips matches the plain version" (seed: u64, has_exercises: Bool) {
  _ = play(seed, exercises: if has_exercises { 3 } else { 0 }, has_skips: true)
}

test "generated games get as far as skips that move jobs, change their hours, or are refused" {
  skips = List.filled_by(30, seed => play(u64(seed), has_skips: true)).flat_map(game => game.skips)
  for kind in [Skip.moved_up, :changed_hours, :needed_later] {
    expect skips.count(skip => skip == kind) >= 5
  }
}
