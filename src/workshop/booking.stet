// Queueing, canceling and skipping jobs, and the limits on a batch.
part of workshop

pub const max_queued = 100

// How many jobs a volunteer may have in all, finished or queued.
pub const max_jobs = 5_000

// With this many clues that no known fault explains, a workshop takes no test of several parts.
pub const max_clues = 1_000

// A batch gets the first of these that applies. `at` is a job's position in the batch.
pub type NotBooked =
  | too_many_clues
  | queue_full
  | refused(at: Size, why: Refusal)
  | journal_full
  | over_budget

// Queues all of the jobs or none. `hour` is how long a bench hour takes, and `job_count` is how
// many jobs the volunteer already has, finished or queued.
pub fn Workshop.book(edit self, jobs: [Job], now: Moment, hour: Duration, job_count: Int) {
  require hour >= 0s
  claim if fails { identical(self, old self) }
  claim if succeeds { @queue.has_added(old @queue, jobs, now, hour) }

  // Only wide tests are refused over clues. A failure that a known fault explains isn't counted.
  spec known = (old @stock).evidence
  claim (fails NotBooked.too_many_clues)
    == (known.clues.keys().count(clue => not known.explains(clue)) >= max_clues
      and would_test_widely(old @layout, old @queue.bookings, jobs))

  // However many clues there are, they never stop an idle bench from testing parts one at a time.
  claim if (old @queue).bookings.is_empty()
      and (every job in jobs {
        job is :probe(probe) and probed_parts(old @layout, probe.part) returns [_]
      }) {
    never (fails NotBooked.too_many_clues)
  }

  claim if succeeds { job_count + jobs.size <= max_jobs }
  claim if fails NotBooked.journal_full { job_count + jobs.size > max_jobs }

  claim if succeeds and (old self).hours_left() is some(left) {
    @queue.bookings.sum(booking => booking.hours)
      <= (old @queue).bookings.sum(booking => booking.hours) + left
  }

  claim if fails NotBooked.over_budget { old @attempt is not none }

  is_swamped = @stock.evidence.count_unexplained() >= max_clues
  if is_swamped and would_test_widely(@layout, @queue.bookings, jobs) {
    fail NotBooked.too_many_clues
  }

  if @queue.bookings.size + jobs.size > max_queued { fail NotBooked.queue_full }

  var longer = copy @queue
  longer.book(@layout, jobs, now, hour) catch blocked {
    fail NotBooked.refused(blocked.at, blocked.why)
  }

  if job_count + jobs.size > max_jobs { fail NotBooked.journal_full }
  if @hours_left() is some(left) and longer.hours() - @queue.hours() > left {
    fail NotBooked.over_budget
  }

  @queue = longer
}

// Whether these jobs have any test but a probe of one part alone, each judged in its turn.
//
// This carries on past a job that fails, which may leave `planned` with that job half done. That's
// safe because `planned` is only a copy, and `Queue.book` will refuse the batch at the same job. So
// what's found after it only decides which refusal is given.
fn would_test_widely(layout: Layout, ahead: [Booking], jobs: [Job]) -> Bool {
  claim if jobs.any(job => job is :run(_)) { result }
  claim if result { jobs.any(job => job is :run(_) | :probe(_)) }
  claim if ahead.is_empty() and jobs.all(job => job is :probe(_)) {
    result == jobs.any(job => job is :probe(probe) and not probe.is_alone(layout))
  }

  var planned = layout_after(layout, ahead), stuck = Set<Serial>()
  for at, job in jobs {
    invariant if ahead.is_empty() and jobs.all(each => each is :probe(_)) {
      identical(planned, layout)
        and stuck.is_empty()
        and jobs[..at].all(each => each is :probe(probe) and probe.is_alone(layout))
    }

    match job {
      :run(_) => return true
      :probe(probe) => if not probe.is_alone(planned) and not stuck.has(probe.part) { return true }
      else => _ = job.carry_out(edit planned) catch _ {
        // If a part can't be taken out to be probed, the volunteer should be told that instead.
        if job is :remove(one) { stuck.add(one.part) }
        if job is :swap(both) { stuck.extend([both.part, both.other]) }
      }
    }
  }

  false
}

pub fn Workshop.cancel_from(edit self, number: Int) -> Bool { @queue.cancel_from(number) }

pub fn Workshop.skip(edit self, number: Int, now: Moment, hour: Duration) {
  // Nothing but the queue changes, and the job is no longer there to be done or charged.
  claim identical(self, Workshop { ..old self, queue: @queue })
  claim if succeeds {
    every booking in @queue.bookings { booking.number != number }
  }

  @queue.skip(@layout, number, now, hour, @hours_left())
}
