import ./samples { bin, faults, hood, kettle, remove, run, whistle }

const usual = Pace { hour: 1h }

fn after(time: Duration) -> Tx { saved_state.fake_tx("ann", Moment.epoch() + time) }

fn state_with_four_jobs() -> State {
  var state = State {}
  change_workshop(edit state, after(0h), usual, workshop => {
    _ = workshop.receive(kettle(), faults([whistle]))
    workshop.book([remove(hood), bin(hood), run(1), run(1)], Moment.epoch(), usual.hour)
  })

  state
}

test "a job whose time is up can't be canceled, even if the background task is late" {
  var state = state_with_four_jobs()
  expect not change_workshop(edit state, after(2h), usual, workshop => workshop.cancel_from(3))
  expect state.journal.size() == 3
}

// The library only saves a step that changes its row's time.
test "a background step finishes one job, and any that end at the same moment" {
  var state = state_with_four_jobs()
  finish_next_job(edit state, after(24h), usual)
  expect state.journal.all().keys() == [("ann", 1), ("ann", 2)]
}
