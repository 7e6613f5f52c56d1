import ./samples {
  bin, dew_pump, fit, hood, kettles, mood_lamp, noon, probe, remove, run, ship, swap, tear_down,
}

fn Queue.hours_from_noon(self) -> List<Duration> { @bookings.map(each => each.finishes_at - noon) }

test "a job starts when the one before it finishes, and may count on what that one moves" {
  var queue = Queue()
  queue.book(kettles(1), [run(1, :soak), remove(hood)], noon, 1h)
  queue.book(kettles(1), [remove(dew_pump)], noon + 2h, 1h)
  expect queue.hours_from_noon() == [6h, 7h, 9h]
  expect queue.pop_finished(noon + 6h - 1ms) is none
  expect queue.pop_finished(noon + 6h)?.number == 1 and queue.pop_finished(noon + 6h) is none
}

test "idle hours aren't saved up" {
  var queue = Queue()
  queue.book(kettles(1), [run(1)], noon, 1h)
  queue.book(kettles(1), [run(1)], noon + 50h, 1h)
  expect queue.hours_from_noon() == [1h, 51h]
}

test "if one job couldn't be done in its turn, none is added" {
  var queue = Queue()
  expect queue.book(kettles(1), [run(1), tear_down(1), run(1)], noon, 1h) fails Blocked {
    at: 2,
    why: :no_such_machine(1),
  }

  expect queue.bookings == []
}

test "canceling a job cancels those behind it, and their numbers aren't used again" {
  var queue = Queue()
  queue.book(kettles(1), [run(1), remove(hood), remove(dew_pump)], noon, 1h)
  expect queue.cancel_from(2) and not queue.cancel_from(3)
  expect queue.book(kettles(1), [remove(dew_pump)], noon, 1h) fails Blocked {
    at: 0,
    why: :covered_by(1),
  }

  queue.book(kettles(1), [run(1)], noon, 1h)
  expect queue.bookings.map(booking => booking.number) == [1, 4]
  expect queue.hours_from_noon() == [1h, 2h]
}

fn queue_of(jobs: [Job]) -> Queue {
  var queue = Queue()
  queue.book(kettles(2), jobs, noon, 1h)
  queue
}

test "the jobs behind a skipped one move up, and its number isn't used again" {
  var queue = queue_of([run(1), run(1, :soak), run(2), run(1)])
  queue.skip(kettles(2), 2, noon + 30m, 1h)
  expect queue.hours_from_noon() == [1h, 2h, 3h]
  expect queue.skip(kettles(2), each(0, 2, 5), noon + 30m, 1h) fails :not_queued

  queue.skip(kettles(2), 4, noon + 30m, 1h)
  queue.book(kettles(2), [run(1)], noon + 30m, 1h)
  expect queue.bookings.map(booking => booking.number) == [1, 3, 5]
}

test "when the job in progress is skipped, the next starts then and has all of its hours" {
  var queue = queue_of([run(1, :soak), run(2, :soak), run(1)])
  queue.skip(kettles(2), 1, noon + 5h, 1h)
  expect queue.hours_from_noon() == [11h, 12h]
}

test "only the jobs behind a skipped one take a new pace, even if it took no hours" {
  var queue = queue_of([remove(hood), each(run(1), bin(hood)), run(1, :soak)])
  queue.skip(kettles(2), 2, noon + 30m, 1m)
  expect queue.hours_from_noon() == [1h, 1h + 6m]
}

test "a job can't be skipped if one behind it couldn't then be done" {
  (first, skipped, last) = each(
    (run(1), remove(hood), probe(dew_pump)),
    (run(1), remove(hood), fit(hood, 1)),
    (run(1), tear_down(1), bin(hood)),
    (remove(hood), fit(hood, 1), ship(1)),
    (remove(mood_lamp), fit(mood_lamp, 1), run(1)),
  )
  var queue = queue_of([first, skipped, run(2), last])
  before = queue
  expect queue.skip(kettles(2), 2, noon, 1h) fails :needed_by(4)
  expect queue == before

  for number in [4, 2] { queue.skip(kettles(2), number, noon, 1h) }
  expect queue.hours_from_noon() == [1h, 2h]
}

test "a job behind a skipped one takes the hours that it would have without it" {
  (skipped, last, hours_before, hours_after) = each(
    (remove(mood_lamp), swap(mood_lamp, 13), 2, 4),
    (fit(hood, 1), swap(hood, 10), 4, 2),
    (remove(dew_pump), tear_down(1), 5, 6),
  )
  var queue = queue_of([remove(hood), skipped, last])
  expect queue.bookings[2].hours == hours_before
  queue.skip(kettles(2), 2, noon, 1h)
  expect queue.bookings[1].hours == hours_after
  expect queue.hours_from_noon() == [1h, 1h + 1h * hours_after]
}
