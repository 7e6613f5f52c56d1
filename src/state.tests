// These tests break each rule in `State.rules` on purpose. The routes never do, so nothing else
// would notice if a rule were weakened.
import ./samples { kettle }

// Returns whether the rules let a volunteer make this edit, in a State where Ann has begun.
fn is_allowed(user_id: Str, make_edit: fn(edit State)) -> Bool {
  var before = State {}
  before.models.put("fog-kettle", kettle())
  before.workshops.put("ann", Private("ann", Workshop()))
  var after = copy before, tx = saved_state.fake_tx(user_id, Moment.epoch())
  make_edit(edit after)
  saved_state.run_rules(before, after, edit tx)
  tx.broken_rule is none
}

test "a volunteer can't add a model or remove one" {
  expect not is_allowed("ann", state => state.models.put("other", kettle()))
  expect not is_allowed("ann", state => state.models.remove("fog-kettle"))
}

test "a volunteer changes only their own workshop" {
  expect is_allowed("ann", state => state.workshops.remove("ann"))
  expect is_allowed("bo", state => state.workshops.put("bo", Private("bo", Workshop())))
  expect not is_allowed("bo", state => state.workshops.remove("ann"))
  expect not is_allowed("bo", state => state.workshops.put("bo", Private("ann", Workshop())))
}
