// These tests break each rule in `State.rules` on purpose. The routes never do, so nothing else
// would notice if a rule were weakened.
import ./samples { kettle, loom, send }

// Returns whether the rules let this user make this edit, in a State where Ann has begun.
fn is_allowed(user_id: Str, make_edit: fn(edit State), role: Int = 0) -> Bool {
  var before = State {}
  before.models.put("fog-kettle", kettle())
  before.workshops.put("ann", Private("ann", Workshop()))
  var after = copy before, tx = saved_state.fake_tx(user_id, Moment.epoch(), role)
  make_edit(edit after)
  saved_state.run_rules(before, after, edit tx)
  tx.broken_rule is none
}

test "a volunteer can't add a model or remove one" {
  expect not is_allowed("ann", state => state.models.put("other", kettle()))
  expect not is_allowed("ann", state => state.models.remove("fog-kettle"))
}

test "even a lead technician can't change a model" {
  expect not is_allowed("lead", state => state.models.put("fog-kettle", loom()), lead_role)
  expect not is_allowed("lead", state => state.models.remove("fog-kettle"), lead_role)
}

fn add_models(edit state: State, count: Int) {
  model = kettle()
  for number in 0..count { state.models.put("{number}", model) }
}

test "the catalog holds 1,000 models" {
  expect is_allowed("lead", state => add_models(edit state, 999), lead_role)
  expect not is_allowed("lead", state => add_models(edit state, 1_000), lead_role)
}

test "a volunteer changes only their own workshop" {
  expect is_allowed("ann", state => state.workshops.remove("ann"))
  expect is_allowed("bo", state => state.workshops.put("bo", Private("bo", Workshop())))
  expect not is_allowed("bo", state => state.workshops.remove("ann"))
  expect not is_allowed("bo", state => state.workshops.put("bo", Private("ann", Workshop())))
}

fn add_history(edit state: State, volunteer: Str, number: Int) {
  entry = Entry { number, job: send(number), hours: 1, finished_at: Moment.epoch() }
  state.journal.put((volunteer, number), Private(volunteer, entry))
  shipment = Shipment(number, "toy", [], Moment.epoch(), 1h)
  state.shipments.put((volunteer, number), Private(volunteer, shipment))
}

test "a volunteer adds only to their own journal and shipments" {
  expect is_allowed("ann", state => add_history(edit state, "ann", 1))
  expect not is_allowed("bo", state => {
    add_history(edit state, "ann", 1)
    state.journal.remove(("ann", 1))
  })

  expect not is_allowed("bo", state => {
    add_history(edit state, "ann", 1)
    state.shipments.remove(("ann", 1))
  })
}

test "all of a removed volunteer's rows are deleted, and nobody else's are" {
  var state = State {}, tx = saved_state.fake_tx("ann", Moment.epoch())
  for volunteer in ["ann", "bo"] {
    state.workshops.put(volunteer, Private(volunteer, Workshop()))
    for number in 0..1_001 { add_history(edit state, volunteer, number) }
  }

  while state.remove_member(edit tx, "ann") {}
  expect state.workshops.all().keys() == ["bo"]
  expect state.journal.count_under("ann") == 0 and state.journal.size() == 1_001
  expect state.shipments.count_under("ann") == 0 and state.shipments.size() == 1_001
}
