import ./samples { dew_pump, hood, kettles, remove, run, scrap }

const noon = Moment.epoch() + 12h

fn Queue.hours_from_noon(self) -> List<Duration> { @bookings.map(each => each.finishes_at - noon) }

test "a job starts when the one before it finishes, and may count on what that one moves" {
  var queue = Queue()
  queue.book(kettles(1), [run(1, :soak), remove(hood)], noon, 1h)
  queue.book(kettles(1), [remove(dew_pump)], noon + 2h, 1h)
  expect queue.hours_from_noon() == [6h, 7h, 9h]
  expect queue.pop_finished(noon + 6h - 1ms) is none
  expect queue.pop_finished(noon + 6h)?.number == 1 and queue.pop_finished(noon + 6h) is none
}

test "idle hours aren't saved up" {
  var queue = Queue()
  queue.book(kettles(1), [run(1)], noon, 1h)
  queue.book(kettles(1), [run(1)], noon + 50h, 1h)
  expect queue.hours_from_noon() == [1h, 51h]
}

test "if one job couldn't be done in its turn, none is added" {
  var queue = Queue()
  expect queue.book(kettles(1), [run(1), scrap(1), run(1)], noon, 1h) fails :refused(
    2,
    :no_such_machine(1),
  )
  expect queue.bookings == []
}

test "canceling a job cancels those behind it, and their numbers aren't used again" {
  var queue = Queue()
  queue.book(kettles(1), [run(1), remove(hood), remove(dew_pump)], noon, 1h)
  expect queue.cancel_from(2) and not queue.cancel_from(3)
  expect queue.book(kettles(1), [remove(dew_pump)], noon, 1h) fails :refused(0, :covered_by(1))
  queue.book(kettles(1), [run(1)], noon, 1h)
  expect queue.bookings.map(booking => booking.number) == [1, 4]
  expect queue.hours_from_noon() == [1h, 2h]
}

test "a queue holds 100 jobs" {
  var queue = Queue()
  queue.book(kettles(1), List.filled(100, run(1)), noon, 1h)
  expect queue.book(kettles(1), [run(1)], noon, 1h) fails :queue_full
}

test "a batch that would pass a volunteer's 5,000 jobs is refused whole" {
  var queue = Queue()
  expect queue.book(kettles(1), [run(1), run(1)], noon, 1h, so_far: 4_999) fails :journal_full
  expect queue.book(kettles(1), [run(1)], noon, 1h, so_far: each(5_000, 6_000)) fails :journal_full
  expect queue.bookings == [] and queue.last_number == 0
  queue.book(kettles(1), [run(1), run(1)], noon, 1h, so_far: 4_998)
}
