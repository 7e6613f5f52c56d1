import random
import ./exercise { Fault, Plan, PlannedMachine }
import ./games/generated_games { draw_conditions, draw_design, draw_jobs }
import ./games/plain_game
import ./views
import ./model { Design, PartDesign }
import ./samples {
  bin, dew_pump, ember_coil, faults, fit, hood, kettle, lamps, loom, mood_lamp, next_kettle, noon,
  probe, remove, run, ship, sigh_valve, spark_cell, swap, tear_down, whistle,
}

fn workshop_with(machines: [List<Condition>]) -> Workshop {
  var workshop = Workshop()
  for conditions in machines { _ = workshop.receive(kettle(), conditions) }
  workshop
}

test "a machine arrives with symptoms, and the part that explains most of them comes first" {
  workshop = workshop_with([faults([ember_coil])])
  expect workshop.last_runs[1].symptoms == ["It never whistles.", "No fog comes out."]
  suspects = workshop.suspects(1)
  expect suspects.map(suspect => suspect.name)
    == ["ember-coil", "dew-pump", "whistle", "fog-spout", "sigh-valve", "spark-cell", "mood-lamp"]
  expect suspects[0].could_be == [:dead, :worn] and not suspects[0].is_certain
  expect suspects[6].could_be == [:worn] and suspects[6].clues == 0
}

test "once a fault is pinned down, no other part is blamed for the symptoms" {
  suspects = workshop_with([faults([mood_lamp])]).suspects(1)
  expect suspects[0].serial == mood_lamp and suspects[1..].all(suspect => suspect.clues == 0)
}

test "a machine with no symptoms has its dead part where it doesn't show" {
  workshop = workshop_with([faults([sigh_valve])])
  expect workshop.last_runs[1].symptoms == []
  expect workshop.suspects(1)[0] == Suspect {
    serial: sigh_valve,
    name: "sigh-valve",
    could_be: [:dead],
    is_certain: true,
    clues: 1,
  }
}

fn Workshop.book_at_noon(edit self, jobs: [Job], job_count: Int = 0) {
  @book(jobs, noon, 1h, job_count)
}

// Books some jobs and waits for them all.
fn Workshop.work(edit self, jobs: [Job]) -> List<Finished> {
  @book_at_noon(jobs)
  var done = List<Finished>()
  while @finish_job(noon + 10_000h, 1h) is some(finished) { done.push(finished) }
  done
}

test "a test tells nothing until its hours have passed" {
  var workshop = workshop_with([faults([mood_lamp])])
  before = workshop.suspects(1)
  workshop.book_at_noon([run(1, :soak)])
  expect workshop.finish_job(noon + 6h - 1ms, 1h) is none and workshop.suspects(1) == before
  expect workshop.finish_job(noon + 6h, 1h)?.entry.symptoms == some(["The lamp stays dark."])
  expect workshop.suspects(1).map(suspect => suspect.serial) == [mood_lamp, sigh_valve]
}

test "a fault, and what's known of it, moves with its part" {
  var workshop = workshop_with([faults([mood_lamp]), faults([sigh_valve])])
  done = workshop.work([swap(mood_lamp, mood_lamp + next_kettle), run(1), run(2)])
  expect done[1].entry.symptoms == some([])
  expect done[2].entry.symptoms == some(["The lamp stays dark."])
  expect workshop.suspects(2).count(suspect => suspect.is_certain) == 2
  expect workshop.suspects(1).all(suspect => not suspect.is_certain)
}

test "a worn part from a donor gets through a quick run, and the machine comes back" {
  var workshop = workshop_with([faults([dew_pump]), faults([mood_lamp], worn: [dew_pump])])
  spare = dew_pump + next_kettle
  done = workshop.work([tear_down(2), remove(hood), swap(dew_pump, spare), fit(hood, 1), run(1)])
  expect done[4].entry.symptoms == some([])
  expect workshop.suspects(1)
    .any(suspect => suspect.serial == spare and suspect.could_be == [:worn])

  var shipment = copy workshop.work([ship(1)])[0].shipment else panic("it was shipped")
  shipment.settle()
  expect shipment.report().faults
    == [ShippedPart { serial: spare, name: "dew-pump", condition: :worn }]
  expect workshop.last_runs.is_empty()
}

test "two probes along a chain find a fault that the symptoms leave open" {
  var workshop = Workshop(), conditions = List.filled(12, Condition.sound)
  conditions[7] = :dead
  _ = workshop.receive(loom(), conditions)
  expect workshop.suspects(1).count(suspect => suspect.could_be.has(:dead)) == 5
  _ = workshop.work([remove(1), remove(2), probe(8), probe(7)])
  expect workshop.suspects(1)[0].name == "vowel-comb" and workshop.suspects(1)[0].is_certain
}

test "a probe in a machine is failed by a part that it needs, and one on the shelf isn't" {
  var workshop = workshop_with([faults([spark_cell])])
  done = workshop.work([probe(mood_lamp), remove(mood_lamp), probe(mood_lamp)])
  expect done[0].entry.reading == Reading { parts: [spark_cell, mood_lamp], passed: false }
  expect done[2].entry.reading == Reading { parts: [mood_lamp], passed: true }
  expect workshop.suspects(1)[0].serial == spark_cell and workshop.suspects(1)[0].is_certain
}

// A dead horn and a dead reed make this the same kind of silent, and only the reed needs the pump.
fn organ() -> Model {
  parts: List<PartDesign> = [
    PartDesign { name: "horn", symptom: "Silent." },
    PartDesign { name: "pump" },
    PartDesign { name: "reed", needs: ["pump"], symptom: "Silent." },
  ]

  Model(Design { name: "organ", parts })
}

test "a symptom that several parts can cause doesn't say which of them did" {
  conditions = each(
    [Condition.dead, :sound, :sound],
    [Condition.sound, :dead, :sound],
    [Condition.sound, :worn, :dead],
    [Condition.dead, :sound, :dead],
  )
  var workshop = Workshop()
  _ = workshop.receive(organ(), conditions)
  expect workshop.suspects(1).map(suspect => suspect.could_be) == List.filled(3, [:dead, :worn])
  expect workshop.last_runs[1].symptoms == ["Silent."]

  expect workshop.work([run(1, :soak)])[0].entry.symptoms == some(["Silent."])
  expect workshop.suspects(1).map(suspect => suspect.could_be) == List.filled(3, [:dead, :worn])
}

// Two machines of 40 parts, each of which needs the one before. The last `with_symptoms` of those
// have a symptom of their own. Only the machines' first parts, 1 and 41, are dead.
fn two_chains(with_symptoms: Int = 40) -> Workshop {
  parts = List.filled_by(40, at => PartDesign {
    name: "p{at}",
    needs: if at == 0 { [] } else { ["p{at - 1}"] },
    symptom: if at >= 40 - with_symptoms { "Fault {at}." } else { none },
  })

  conditions = List.filled_by(40, at => if at == 0 { Condition.dead } else { :sound })
  var workshop = Workshop()
  for _ in 0..2 {
    _ = workshop.receive(Model(Design { name: "chain", parts }), conditions)
  }

  workshop
}

fn are_all_open(suspects: [Suspect]) -> Bool {
  suspects.size == 39
    and suspects.all(each => each.could_be == [:dead, :worn] and not each.is_certain)
}

test "failures that a dead part explains don't stop the tests, and leave with that part" {
  var workshop = two_chains()
  for at in 1..40 {
    expect workshop.work([swap(1 + at, 41 + at), run(1), run(2)]).size == 3
  }

  for (tag, first) in [(1, 1), (2, 41)] {
    shown = views.machine(workshop, tag)
    expect shown.clues == [Clue { load: :quick, parts: [first] }]
    expect shown.suspects[0]
      == Suspect { serial: first, name: "p0", could_be: [:dead], is_certain: true, clues: 1 }
    expect are_all_open(shown.suspects[1..])
  }

  second = views.machine(workshop, 2)
  _ = workshop.work([remove(1), bin(1)])
  expect views.machine(workshop, 1).clues == [] and are_all_open(workshop.suspects(1))
  expect views.machine(workshop, 2) == second
}

// With few symptoms, nearly every run fails with a new set of parts, and none is within another.
test "explained failures of any kind neither stop the tests nor pile up" {
  var workshop = two_chains(with_symptoms: each(1, 5, 39)), rng = random.new(1)
  load = each(Load.all)
  _ = workshop.work([probe(1), probe(41)])
  for _ in 0..600 {
    at = 1 + rng.below(39)
    _ = workshop.work([swap(1 + at, 41 + at), run(1, load), run(2, load)])
    expect workshop.stock.evidence.clues.size <= 2 + max_unseen
  }

  expect workshop.stock.evidence.telling_clues().map(clue => clue.parts) == [[1], [41]]
}

test "a queue holds 100 jobs" {
  var workshop = workshop_with([faults([mood_lamp])])
  workshop.book_at_noon(List.filled(100, run(1)))
  expect workshop.book_at_noon([run(1)]) fails :queue_full
}

test "a batch that would pass a volunteer's 5,000 jobs is refused whole" {
  var workshop = workshop_with([faults([mood_lamp])])
  expect workshop.book_at_noon([run(1), run(1)], job_count: 4_999) fails :journal_full
  expect workshop.book_at_noon([run(1)], job_count: each(5_000, 6_000)) fails :journal_full
  expect workshop.queue.bookings == [] and workshop.queue.last_number == 0
  workshop.book_at_noon([run(1), run(1)], job_count: 4_998)
}

test "a workshop with 1,000 clues takes no run until some are gone" {
  var workshop = workshop_with(List.filled(2, faults([spark_cell])))
  for n in 0..1_000 {
    others = List.filled_by(10, bit => bit + 4).filter(serial => (n >> (serial - 4)) % 2 == 1)
    _ = workshop.stock.passes(:soak, [spark_cell] + others + [14 + n % 5])
    _ = workshop.stock.passes(:quick, [spark_cell] + others + [14 + n / 200])
  }

  expect workshop.book_at_noon([run(2)]) fails :too_many_clues
  expect workshop.work([remove(spark_cell), bin(spark_cell)]).size == 2
  expect workshop.work([run(2)]).size == 1
}

// Two chains with 1,000 clues, or one fewer. All but the two from their donations name part 1.
fn chains_with_clues(count: Int) -> Workshop {
  var workshop = two_chains(with_symptoms: 1)
  for n in 0..count - 2 {
    _ = workshop.stock.passes(:quick, [1, 2 + n % 39, 42 + n / 39])
  }

  expect workshop.stock.evidence.clues.size == count
  workshop
}

test "the 1,000th unexplained clue stops tests of several parts, and no other job" {
  expect chains_with_clues(999).work([run(1)]).size == 1
  var workshop = chains_with_clues(1_000)
  expect workshop.book_at_noon([each(run(1), probe(2))]) fails :too_many_clues
  expect workshop.work([each(tear_down(2), probe(1), probe(1, :soak))]).size == 1
}

test "at 1,000 clues, a batch that only probes parts alone gets its usual refusal" {
  var workshop = chains_with_clues(1_000)
  expect workshop.book_at_noon([probe(1)], job_count: 5_000) fails :journal_full
  expect workshop.book_at_noon(List.filled(101, probe(1))) fails :queue_full
  expect workshop.book_at_noon([bin(3), remove(2), probe(2)]) fails :refused(0, :in_machine(3))

  expect workshop.book_at_noon(List.filled(101, probe(1)) + [probe(2)]) fails :too_many_clues
  expect workshop.book_at_noon([bin(3), probe(2)]) fails :too_many_clues
  expect workshop.book_at_noon([probe(99)]) fails :too_many_clues
}

test "at 1,000 clues, a volunteer is told why a part can't be taken out to be probed" {
  var workshop = chains_with_clues(1_000)
  for _ in 0..2 { _ = workshop.receive(kettle(), faults([whistle])) }
  pump = 80 + dew_pump
  workshop.book_at_noon([tear_down(4)])
  shelving = each(remove(pump), swap(pump, pump + next_kettle), swap(pump + next_kettle, pump))
  expect workshop.book_at_noon([shelving, probe(pump)]) fails :refused(0, :covered_by(81))
  workshop.book_at_noon([remove(81), shelving, probe(pump)])
}

test "at 1,000 clues, a removal can be skipped though it widens the probe behind it" {
  var workshop = chains_with_clues(1_000)
  workshop.book_at_noon([remove(2), probe(2)])
  workshop.skip(1, noon, 1h)
  expect workshop.finish_job(noon + 1h, 1h)?.entry.reading
    == Reading { parts: [1, 2], passed: false }
}

test "any other refusal is given in place of a full journal" {
  var workshop = chains_with_clues(1_000)
  expect workshop.book_at_noon([run(1)], job_count: 5_000) fails :too_many_clues
  expect workshop.book_at_noon(List.filled(101, swap(2, 42)), job_count: 5_000) fails :queue_full
  expect workshop.book_at_noon([tear_down(1), tear_down(1)], job_count: 5_000) fails :refused(
    1,
    :no_such_machine(1),
  )
  expect workshop.book_at_noon([tear_down(1)], job_count: 5_000) fails :journal_full
}

test "a soak of a part that's known to be dead is shown, but isn't the 1,000th clue" {
  var workshop = chains_with_clues(999)
  _ = workshop.work([probe(41), probe(41, :soak)])
  expect workshop.stock.evidence.telling_clues().size == 1_000
  expect workshop.work([run(1)]).size == 1
}

test "a workshop that was saved with too many explained failures can test again" {
  var workshop = chains_with_clues(1_000)
  _ = workshop.stock.passes(:quick, [1])
  shown = workshop.stock.evidence.telling_clues()
  expect workshop.work([run(1)]).size == 1
  expect workshop.stock.evidence.telling_clues() == shown
  expect workshop.stock.evidence.clues.size <= shown.size + max_unseen
}

fn Workshop.try_booking(edit self, jobs: [Job]) -> NotBooked? {
  @book_at_noon(jobs) catch why { return why }
  none
}

// Two workshops are alike, but for one's 1,000 clues. The plain game says what each job would test.
test "clues stop just the batches that test more than one part at once" (seed: u64) {
  var rng = random.new(seed), plain = plain_game.Plain(), unhindered = Workshop()
  fuses = List.filled_by(11, at => PartDesign { name: "fuse-{at}", symptom: "Dark." })
  drawn = draw_design(edit rng, "drawn")
  for design in [Design { name: "fuse-box", parts: fuses }, drawn, drawn, drawn] {
    conditions = if design == drawn {
      draw_conditions(edit rng, drawn)
    } else {
      List.filled(11, Condition.dead)
    }

    expect plain.donate(design, conditions)
    _ = unhindered.receive(Model(design), conditions)
  }

  var swamped = copy unhindered
  for n in 1..=1_000 {
    others = List.filled_by(10, bit => bit + 2).filter(serial => (n >> (serial - 2)) % 2 == 1)
    _ = swamped.stock.passes(:quick, [1] + others)
  }

  for _ in 0..30 {
    jobs = List
      .filled_by(1 + rng.below(2), _ => draw_jobs(edit rng, plain))
      .flat_map(some_jobs => some_jobs)
    var planned = copy plain, trial = copy unhindered
    done = jobs.filter_map(job => planned.work(job))
    usual = trial.try_booking(jobs)
    refusal = swamped.try_booking(jobs)
    if jobs.any(job => job is :run(_)) {
      expect refusal == :too_many_clues
    } else if done.size == jobs.size {
      is_wide = done.any(each => each.reading is some((parts, _)) and parts.size > 1)
      expect refusal == if is_wide { some(:too_many_clues) } else { usual }
    } else {
      expect refusal is not none
    }

    if refusal is none { (plain, unhindered) = (planned, trial) }
    expect swamped.queue == unhindered.queue
  }
}

test "what's set aside is absent during an attempt, and comes back as it was" {
  var workshop = workshop_with(List.filled(4, faults([ember_coil])))
  _ = workshop.work([remove(hood), probe(dew_pump, :soak), run(2, :soak)])
  before = views.whole(workshop)

  workshop.start_attempt(lamps(), was_tried: false, job_count: 0)
  expect views.whole(workshop).machines == [] and views.whole(workshop).shelf.parts == []
  expect workshop.book_at_noon([run(1)]) fails :refused(0, :no_such_machine(1))
  expect workshop.book_at_noon([bin(hood)]) fails :refused(0, :no_such_part(hood))

  expect workshop.finish_attempt() == "lamps"
  expect views.whole(workshop) == before
}

test "starting and finishing are refused by the first reason that applies" {
  var workshop = workshop_with([faults([mood_lamp])])
  workshop.book_at_noon([run(1)])
  expect workshop.start_attempt(lamps(), was_tried: true, job_count: 0) fails :already_tried
  expect workshop.start_attempt(lamps(), was_tried: false, job_count: 0) fails :bench_busy
  expect workshop.finish_attempt() fails :no_attempt

  expect workshop.cancel_from(1)
  workshop.start_attempt(lamps(), was_tried: false, job_count: 0)
  expect workshop.start_attempt(lamps(), was_tried: true, job_count: 0) fails :already_tried
  expect workshop.start_attempt(lamps(), was_tried: false, job_count: 0) fails :in_attempt
}

fn Workshop.take_all_lamps(edit self) {
  @start_attempt(lamps(), was_tried: false, job_count: 0)
  for _ in 0..3 { _ = @receive_from_lot(kettle()) }
}

test "a lot's machines arrive as donations with those faults would" {
  var workshop = Workshop()
  workshop.take_all_lamps()
  donated =
    workshop_with([faults([mood_lamp]), faults([dew_pump], worn: [whistle]), faults([spark_cell])])
  expect workshop.stock == donated.stock
  expect views.whole(workshop).machines == views.whole(donated).machines
  expect workshop.receive_from_lot(each(kettle(), loom())) fails :not_in_lot
}

// An attempt at this many machines of one model, each of whose last part is dead.
fn attempt_at(count: Int, model: Model) -> Workshop {
  fault = Fault { part: model.slots[model.slots.size - 1].name, condition: :dead }
  lot = List.filled(count, PlannedMachine { model: model.name, faults: [fault] })
  var workshop = Workshop()
  workshop.start_attempt(
    Exercise(Plan { name: "many", hours: 1_000, lot }, [model]),
    was_tried: false,
    job_count: 0,
  )
  workshop
}

test "a full rack uses up none of the lot, and is refused ahead of an empty lot" {
  var workshop = attempt_at(5, kettle())
  for _ in 0..4 { _ = workshop.receive_from_lot(kettle()) }
  expect workshop.receive_from_lot(each(kettle(), loom())) fails :rack_full
  _ = workshop.work([tear_down(1)])
  expect workshop.receive_from_lot(kettle()) == 5
}

test "a full shelf is refused ahead of an empty lot" {
  chain = two_chains().layout.machines[1]
  var workshop = attempt_at(12, chain)
  for _ in 0..12 {
    tag = workshop.receive_from_lot(chain)
    _ = workshop.work([tear_down(tag)])
  }

  expect workshop.receive_from_lot(chain) fails :shelf_full
}

test "parts that are set aside don't fill the shelf, and numbering carries on" {
  var workshop = Workshop()
  for tag in 1..=55 {
    _ = workshop.receive(kettle(), faults([mood_lamp]))
    _ = workshop.work([tear_down(tag)])
  }

  workshop.take_all_lamps()
  expect workshop.layout.fitted(56).get(0) == 55 * 9 + 1
  _ = workshop.finish_attempt()
  expect workshop.receive(kettle(), faults([mood_lamp])) fails :shelf_full
  _ = workshop.work([bin(1), bin(2), bin(3), bin(4)])
  expect workshop.receive(kettle(), faults([mood_lamp])) == 59
  expect workshop.layout.fitted(59).get(0) == 58 * 9 + 1
}

test "clues that are set aside don't stop an attempt's tests, and all come back" {
  var workshop = chains_with_clues(1_000)
  if each(false, true) { _ = workshop.stock.passes(:quick, [1]) }  // This explains them.
  clues = workshop.stock.evidence.clues.keys()
  workshop.take_all_lamps()
  expect workshop.work([run(3)]).size == 1
  _ = workshop.finish_attempt()
  expect workshop.stock.evidence.clues.keys() == clues
}

test "an attempt's finished and queued jobs share its hours, and earlier ones don't count" {
  var workshop = workshop_with([faults([mood_lamp])])
  _ = workshop.work([run(1, :soak), run(1, :soak)])
  workshop.take_all_lamps()
  _ = workshop.work([run(2, :soak)])
  expect workshop.book_at_noon(List.filled(5, run(2))) fails :over_budget
  expect workshop.hours_left() == 4

  workshop.book_at_noon([run(2), run(2), run(2), remove(10)])
  expect workshop.book_at_noon([run(2)]) fails :over_budget
  workshop.book_at_noon([bin(10)])
  expect workshop.hours_left() == 0
  expect workshop.finish_attempt() fails :bench_busy

  expect workshop.cancel_from(4) and workshop.hours_left() == 4
  _ = workshop.finish_attempt()
  expect workshop.work([run(1, :soak), run(1, :soak)]).size == 2
}

test "any other refusal is given in place of too few hours" {
  var workshop = Workshop()
  workshop.take_all_lamps()
  soaks = List.filled(2, run(1, :soak))
  expect workshop.book_at_noon(soaks + [run(9)]) fails :refused(2, :no_such_machine(9))
  expect workshop.book_at_noon(List.filled(101, run(1))) fails :queue_full
  expect workshop.book_at_noon(soaks, job_count: 4_999) fails :journal_full
}

test "a skip that makes a swap longer may use an attempt's last hour, but no more" {
  var workshop = Workshop()
  workshop.take_all_lamps()
  workshop.book_at_noon([remove(4), swap(4, 13), run(3, :soak), run(3)])
  before = workshop.queue
  expect workshop.hours_left() == 0
  expect workshop.skip(1, noon, 1h) fails :over_budget
  expect workshop.queue == before

  workshop.skip(4, noon, 1h)
  expect workshop.hours_left() == 1
  workshop.skip(1, noon, 1h)
  expect workshop.hours_left() == 0
}

test "a skip is refused as needed later ahead of too few hours" {
  var workshop = Workshop()
  workshop.take_all_lamps()
  workshop.book_at_noon([remove(4), swap(4, 13), run(3, :soak), run(3), bin(13)])
  expect workshop.skip(1, noon, 1h) fails :needed_by(5)
}

test "only an attempt's entries and shipments carry its exercise" {
  var workshop = workshop_with([faults([mood_lamp])])
  workshop.take_all_lamps()
  var done = workshop.work([ship(2)])
  _ = workshop.finish_attempt()
  done += workshop.work([ship(1)])
  expect done.map(each => (each.entry.number, each.entry.exercise))
    == [(1, some("lamps")), (2, none)]
  expect done.map(each => each.shipment?.report().exercise) == [some("lamps"), none]
}
