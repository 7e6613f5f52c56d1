// The jobs that are waiting for a bench, which does one at a time. The limits on a batch are in
// workshop/booking.stet.
import json { Json }
import server/store
import ./job { Job }
import ./layout { Layout, Refusal }

pub data Booking is Json { number: Int, job: Job, hours: Int, finishes_at: Moment }

// The first booking is the one in progress. Nothing moves until a job finishes.
pub type Queue { pub readonly bookings: List<Booking> = [], pub readonly last_number: Int = 0 }
  // No two jobs have one number, so each has its own row in the journal.
  claim every booking in @bookings { booking.number <= @last_number }
  claim every at in 1..@bookings.size { @bookings[at - 1].number < @bookings[at].number }

  // A job stays as it was booked, and a number is never given again. `skip` claims the same, apart
  // from the hours and times of the jobs that move up.
  claim every method except [skip] {
    @last_number >= old @last_number and every booking in @bookings {
      (old @bookings).has(booking) or booking.number > old @last_number
    }
  }

pub Queue is store.Row

pub fn Queue.new() -> Queue { Queue {} }

spec fn Booking.follows(self, ahead: Booking?, now: Moment, hour: Duration) -> Bool {
  @job.may_take(@hours) and @finishes_at == max(now, ahead?.finishes_at else now) + hour * @hours
}

// Returns the layout as it will be once these jobs are done.
pub fn layout_after(layout: Layout, bookings: [Booking]) -> Layout {
  claim if bookings.is_empty() { identical(result, layout) }

  var planned = copy layout
  for booking in bookings {
    _ = booking.job.carry_out(edit planned) catch _ { panic("a queued job can be done") }
  }

  planned
}

// `at` is the position of the first job that couldn't be done in its turn.
pub data Blocked { at: Size, why: Refusal }

// Works out the hours and times of jobs that are to go behind `ahead`. Each is tried on the layout
// as it will be when its turn comes, so one that's accepted can't fail later.
fn schedule(
  layout: Layout,
  ahead: [Booking],
  jobs: [Job],
  numbers: [Int],
  now: Moment,
  hour: Duration,
) -> List<Booking> {
  require numbers.size == jobs.size, hour >= 0s
  claim if succeeds {
    result.size == jobs.size and every at, booking in result {
      (booking.number, booking.job) == (numbers[at], jobs[at])
        and booking.follows(result.get(at - 1) else ahead.last(), now, hour)
    }
  }

  var planned = layout_after(layout, ahead)
  var added = List<Booking>(), free_at = max(now, ahead.last()?.finishes_at else now)
  for at, job in jobs {
    invariant added.size == at

    invariant free_at == max(now, (added.last() else ahead.last())?.finishes_at else now)

    // The first of these jobs follows the last one that's ahead.
    invariant every i, booking in added {
      booking.follows(added.get(i - 1) else ahead.last(), now, hour)
    }

    work = job.carry_out(edit planned) catch why { fail Blocked { at, why } }
    free_at += hour * work.hours
    added.push(Booking { number: numbers[at], job, hours: work.hours, finishes_at: free_at })
  }

  added
}

// Whether this is `earlier` with just these jobs behind it. Each has all of its hours, from now or
// from when the one before it finishes.
pub spec fn Queue.has_added(
  self,
  earlier: Queue,
  jobs: [Job],
  now: Moment,
  hour: Duration,
) -> Bool {
  earlier.bookings.is_prefix_of(@bookings)
    and @bookings.size == earlier.bookings.size + jobs.size
    and (every at, job in jobs { @bookings[earlier.bookings.size + at].job == job })
    and every at in earlier.bookings.size..@bookings.size {
      @bookings[at].follows(@bookings.get(at - 1), now, hour)
    }
}

// Adds all of the jobs or none. `hour` is how long a bench hour takes.
pub fn Queue.book(edit self, layout: Layout, jobs: [Job], now: Moment, hour: Duration) {
  require hour >= 0s
  claim if fails { identical(self, old self) }
  claim if succeeds { @has_added(old self, jobs, now, hour) }

  numbers = List.filled_by(jobs.size, at => @last_number + at + 1)
  added = schedule(layout, @bookings, jobs, numbers, now, hour)
  @last_number += added.size
  @bookings.append(added)
}

// Cancels a job and all of those behind it, which may count on it. Returns false if there's no such
// job in the queue.
pub fn Queue.cancel_from(edit self, number: Int) -> Bool {
  claim result == (old @bookings).any(booking => booking.number == number)
  claim @bookings.is_prefix_of(old @bookings)
  claim (old @bookings).get(@bookings.size)?.number == if result { some(number) } else { none }

  @bookings.truncate(@bookings.find_where(booking => booking.number == number) else return false)
  true
}

// `needed_by` has the number of the first job that couldn't be done without the skipped one.
pub type NotSkipped = not_queued | needed_by(Int) | over_budget

// Takes one job out, and books those behind it again under their own numbers. Their hours may
// change too, since a swap's or a teardown's depend on where the parts are by then.
pub fn Queue.skip(
  edit self,
  layout: Layout,
  number: Int,
  now: Moment,
  hour: Duration,
  hours_left: Int? = none,
) {
  require hour >= 0s
  claim if fails { identical(self, old self) }
  claim (fails NotSkipped.not_queued) == (old @bookings).all(booking => booking.number != number)
  claim @last_number == old @last_number

  // The jobs ahead are untouched. Each of the others moves up, and starts when the bench is free.
  claim if succeeds and (old @bookings).find_where(each => each.number == number) is some(skipped) {
    @bookings.size == old @bookings.size - 1 and every at, booking in @bookings {
      if at < skipped {
        booking == (old @bookings)[at]
      } else {
        booking.number == (old @bookings)[at + 1].number
          and booking.job == (old @bookings)[at + 1].job
          and booking.follows(@bookings.get(at - 1), now, hour)
      }
    }
  }

  gap = @bookings.find_where(booking => booking.number == number) else fail NotSkipped.not_queued
  jobs = @bookings[gap + 1..].map(booking => booking.job)
  numbers = @bookings[gap + 1..].map(booking => booking.number)
  moved = schedule(layout, @bookings[..gap], jobs, numbers, now, hour) catch blocked {
    fail NotSkipped.needed_by(numbers[blocked.at])
  }

  freed = @bookings[gap..].sum(booking => booking.hours)
  if hours_left is some(left) and moved.sum(booking => booking.hours) > left + freed {
    fail NotSkipped.over_budget
  }

  @bookings.truncate(gap)
  @bookings.append(moved)
}

pub fn Queue.hours(self) -> Int { @bookings.sum(booking => booking.hours) }

pub fn Queue.next_finish(self) -> Moment? { @bookings.first()?.finishes_at }

// Removes the job in progress and returns it, if its time is up.
pub fn Queue.pop_finished(edit self, now: Moment) -> Booking? {
  claim (result is not none) == ((old self).next_finish() is some(finish) and finish <= now)
  claim old @bookings == if result is some(first) { [first] + @bookings } else { @bookings }

  if try @next_finish() > now { return none }
  @bookings.remove(0)
}
