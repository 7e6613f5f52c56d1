import ../exercise { Fault, Plan, PlannedMachine }
import ../samples {
  bin, dew_pump, ember_coil, faults, hood, kettle, lamps, loom, mood_lamp, noon, probe, remove, run,
  ship, spark_cell, swap, tear_down, whistle,
}
import ../views

test "what's set aside is absent during an attempt, and comes back as it was" {
  var workshop = workshop_with(List.filled(4, faults([ember_coil])))
  _ = workshop.work([remove(hood), probe(dew_pump, :soak), run(2, :soak)])
  before = views.whole(workshop)

  workshop.start_attempt(lamps(), was_tried: false, job_count: 0)
  expect views.whole(workshop).machines == [] and views.whole(workshop).shelf.parts == []
  expect workshop.book_at_noon([run(1)]) fails :refused(0, :no_such_machine(1))
  expect workshop.book_at_noon([bin(hood)]) fails :refused(0, :no_such_part(hood))

  expect workshop.finish_attempt() == "lamps"
  expect views.whole(workshop) == before
}

test "starting and finishing are refused by the first reason that applies" {
  var workshop = workshop_with([faults([mood_lamp])])
  workshop.book_at_noon([run(1)])
  expect workshop.start_attempt(lamps(), was_tried: true, job_count: 0) fails :already_tried
  expect workshop.start_attempt(lamps(), was_tried: false, job_count: 0) fails :bench_busy
  expect workshop.finish_attempt() fails :no_attempt

  expect workshop.cancel_from(1)
  workshop.start_attempt(lamps(), was_tried: false, job_count: 0)
  expect workshop.start_attempt(lamps(), was_tried: true, job_count: 0) fails :already_tried
  expect workshop.start_attempt(lamps(), was_tried: false, job_count: 0) fails :in_attempt
}

test "a lot's machines arrive as donations with those faults would" {
  var workshop = Workshop()
  workshop.take_all_lamps()
  donated =
    workshop_with([faults([mood_lamp]), faults([dew_pump], worn: [whistle]), faults([spark_cell])])
  expect workshop.stock == donated.stock
  expect views.whole(workshop).machines == views.whole(donated).machines
  expect workshop.receive_from_lot(each(kettle(), loom())) fails :not_in_lot
}

// An attempt at this many machines of one model, each of whose last part is dead.
fn attempt_at(count: Int, model: Model) -> Workshop {
  fault = Fault { part: model.slots[model.slots.size - 1].name, condition: :dead }
  lot = List.filled(count, PlannedMachine { model: model.name, faults: [fault] })
  var workshop = Workshop()
  workshop.start_attempt(
    Exercise(Plan { name: "many", hours: 1_000, lot }, [model]),
    was_tried: false,
    job_count: 0,
  )
  workshop
}

test "a full rack uses up none of the lot, and is refused ahead of an empty lot" {
  var workshop = attempt_at(5, kettle())
  for _ in 0..4 { _ = workshop.receive_from_lot(kettle()) }
  expect workshop.receive_from_lot(each(kettle(), loom())) fails :rack_full
  _ = workshop.work([tear_down(1)])
  expect workshop.receive_from_lot(kettle()) == 5
}

test "a full shelf is refused ahead of an empty lot" {
  chain = two_chains().layout.machines[1]
  var workshop = attempt_at(12, chain)
  for _ in 0..12 {
    tag = workshop.receive_from_lot(chain)
    _ = workshop.work([tear_down(tag)])
  }

  expect workshop.receive_from_lot(chain) fails :shelf_full
}

test "parts that are set aside don't fill the shelf, and numbering carries on" {
  var workshop = Workshop()
  for tag in 1..=55 {
    _ = workshop.receive(kettle(), faults([mood_lamp]))
    _ = workshop.work([tear_down(tag)])
  }

  workshop.take_all_lamps()
  expect workshop.layout.fitted(56).get(0) == 55 * 9 + 1
  _ = workshop.finish_attempt()
  expect workshop.receive(kettle(), faults([mood_lamp])) fails :shelf_full
  _ = workshop.work([bin(1), bin(2), bin(3), bin(4)])
  expect workshop.receive(kettle(), faults([mood_lamp])) == 59
  expect workshop.layout.fitted(59).get(0) == 58 * 9 + 1
}

test "clues that are set aside don't stop an attempt's tests, and all come back" {
  var workshop = chains_with_clues(1_000)
  if each(false, true) { _ = workshop.stock.passes(:quick, [1]) }  // This explains them.
  clues = workshop.stock.evidence.clues.keys()
  workshop.take_all_lamps()
  expect workshop.work([run(3)]).size == 1
  _ = workshop.finish_attempt()
  expect workshop.stock.evidence.clues.keys() == clues
}

test "an attempt's finished and queued jobs share its hours, and earlier ones don't count" {
  var workshop = workshop_with([faults([mood_lamp])])
  _ = workshop.work([run(1, :soak), run(1, :soak)])
  workshop.take_all_lamps()
  _ = workshop.work([run(2, :soak)])
  expect workshop.book_at_noon(List.filled(5, run(2))) fails :over_budget
  expect workshop.hours_left() == 4

  workshop.book_at_noon([run(2), run(2), run(2), remove(10)])
  expect workshop.book_at_noon([run(2)]) fails :over_budget
  workshop.book_at_noon([bin(10)])
  expect workshop.hours_left() == 0
  expect workshop.finish_attempt() fails :bench_busy

  expect workshop.cancel_from(4) and workshop.hours_left() == 4
  _ = workshop.finish_attempt()
  expect workshop.work([run(1, :soak), run(1, :soak)]).size == 2
}

test "a skip that makes a swap longer may use an attempt's last hour, but no more" {
  var workshop = Workshop()
  workshop.take_all_lamps()
  workshop.book_at_noon([remove(4), swap(4, 13), run(3, :soak), run(3)])
  before = workshop.queue
  expect workshop.hours_left() == 0
  expect workshop.skip(1, noon, 1h) fails :over_budget
  expect workshop.queue == before

  workshop.skip(4, noon, 1h)
  expect workshop.hours_left() == 1
  workshop.skip(1, noon, 1h)
  expect workshop.hours_left() == 0
}

test "a skip is refused as needed later ahead of too few hours" {
  var workshop = Workshop()
  workshop.take_all_lamps()
  workshop.book_at_noon([remove(4), swap(4, 13), run(3, :soak), run(3), bin(13)])
  expect workshop.skip(1, noon, 1h) fails :needed_by(5)
}

test "only an attempt's entries and shipments carry its exercise" {
  var workshop = workshop_with([faults([mood_lamp])])
  workshop.take_all_lamps()
  var done = workshop.work([ship(2)])
  _ = workshop.finish_attempt()
  done += workshop.work([ship(1)])
  expect done.map(each => (each.entry.number, each.entry.exercise))
    == [(1, some("lamps")), (2, none)]
  expect done.map(each => each.shipment?.report().exercise) == [some("lamps"), none]
}
