import ./samples { bin, faults, hood, kettle, remove, run, whistle }

// A change for Ann, this long after the game began.
pub fn after(time: Duration) -> Tx { saved_state.fake_tx("ann", Moment.epoch() + time) }

fn state_with_four_jobs() -> State {
  var state = State {}
  change_workshop(edit state, after(0h), 1h, workshop => {
    _ = workshop.receive(kettle(), faults([whistle]))
    workshop.book([remove(hood), bin(hood), run(1), run(1)], Moment.epoch(), 1h, job_count: 0)
  })

  state
}

test "a job whose time is up can't be canceled, even if the background task is late" {
  var state = state_with_four_jobs()
  expect not change_workshop(edit state, after(2h), 1h, workshop => workshop.cancel_from(3))
  expect state.journal.size() == 3
}

test "a job whose time is up can't be skipped, even if the background task is late" {
  var state = state_with_four_jobs()
  tx = after(2h)
  expect change_workshop(
    edit state,
    tx,
    1h,
    workshop => workshop.skip(3, tx.now, 1h),
  ) fails :not_queued
}

// The library only saves a step that changes its row's time.
test "a background step finishes one job, and any that end at the same moment" {
  var state = state_with_four_jobs()
  finish_next_job(edit state, after(24h), 1h)
  expect state.journal.all().keys() == [("ann", 1), ("ann", 2)]
}
