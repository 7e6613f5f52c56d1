import ./samples { ship }

// rules.tests uses this too.
fn add_history(edit state: State, volunteer: Str, number: Int) {
  entry = Entry { number, job: ship(number), hours: 1, finished_at: Moment.epoch() }
  state.journal.put((volunteer, number), Private(volunteer, entry))
  shipment = Shipment(number, "toy", [], Moment.epoch(), 1h)
  state.shipments.put((volunteer, number), Private(volunteer, shipment))
}

test "all of a removed volunteer's rows are deleted, and nobody else's are" {
  var state = State {}, tx = saved_state.fake_tx("ann", Moment.epoch())
  for volunteer in ["ann", "bo"] {
    state.workshops.put(volunteer, Private(volunteer, Workshop()))
    state.scorecards.put((volunteer, "lamps"), Private(volunteer, Scorecard { name: volunteer }))
    for number in 0..1_001 { add_history(edit state, volunteer, number) }
  }

  while state.remove_member(edit tx, "ann") { expect state.scorecards.has(("ann", "lamps")) }
  expect state.scorecards.all().keys() == [("bo", "lamps")]
  expect state.workshops.all().keys() == ["bo"]
  expect state.journal.count_under("ann") == 0 and state.journal.size() == 1_001
  expect state.shipments.count_under("ann") == 0 and state.shipments.size() == 1_001
}
