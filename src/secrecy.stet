// Proves that a volunteer's requests give away no hidden condition. Nothing calls this code.
//
// Each proof makes one request of two workshops that differ only in their parts' conditions, even
// those that are set aside or still in a lot. What a finished job or a donation adds to the
// evidence is claimed in workshop/finishing.stet and workshop/intake.stet.
import error
import ./bench
import ./exercise { Exercise }
import ./job { Job }
import ./layout { Tag }
import ./views
import ./workshop { Attempt, Workshop }

spec fn look_alike(one: Workshop, other: Workshop) -> Bool {
  identical(one.layout, other.layout)
    and identical(one.stock.evidence, other.stock.evidence)
    and identical(one.last_runs, other.last_runs)
    and identical(one.queue, other.queue)
    and identical(one.tally, other.tally)
    and attempts_look_alike(one.attempt, other.attempt)
}

spec fn attempts_look_alike(first: Attempt?, second: Attempt?) -> Bool {
  one = first else return second is none
  other = second else return false
  (one.exercise, one.hours, one.hours_before) == (other.exercise, other.hours, other.hours_before)
    and one.lot.has_models_of(other.lot)
    and identical(one.set_aside.layout, other.set_aside.layout)
    and identical(one.set_aside.stock.evidence, other.set_aside.stock.evidence)
    and identical(one.set_aside.last_runs, other.set_aside.last_runs)
}

type Outcome<T> = replied(T) | refused(error.Error)

fn outcome<T>(request: fn() -> T fails error.Error) -> Outcome<T> {
  :replied(request() catch refusal { return :refused(refusal) })
}

// GET /workshop
pub fn workshop_shows_no_condition(one: Workshop, other: Workshop) -> ProofOnly<Bool>
    fails nothing {
  claim result

  (first, second) = (views.whole(one), views.whole(other))
  proof_only(if look_alike(one, other) { identical(first, second) })
}

// GET /machines/:tag
pub fn machine_shows_no_condition(one: Workshop, other: Workshop, tag: Tag) -> ProofOnly<Bool>
    fails nothing {
  claim result

  first = outcome(() => bench.machine_reply(one, tag))
  second = outcome(() => bench.machine_reply(other, tag))
  proof_only(if look_alike(one, other) { identical(first, second) })
}

// POST /jobs, which leaves nothing for a later request to find either.
pub fn booking_shows_no_condition(
  edit one: Workshop,
  edit other: Workshop,
  jobs: [Job],
  now: Moment,
  hour: Duration,
  job_count: Int,
) -> ProofOnly<Bool> fails nothing {
  claim result

  first = outcome(() => bench.book_reply(edit one, jobs, now, hour, job_count))
  second = outcome(() => bench.book_reply(edit other, jobs, now, hour, job_count))
  proof_only(
    if look_alike(old one, old other) { identical(first, second) and look_alike(one, other) }
  )
}

// DELETE /jobs/:number, likewise.
pub fn canceling_shows_no_condition(
  edit one: Workshop,
  edit other: Workshop,
  number: Int,
) -> ProofOnly<Bool> fails nothing {
  claim result

  first = outcome(() => bench.cancel_reply(edit one, number))
  second = outcome(() => bench.cancel_reply(edit other, number))
  proof_only(
    if look_alike(old one, old other) { identical(first, second) and look_alike(one, other) }
  )
}

// POST /jobs/:number/skip, likewise.
pub fn skipping_shows_no_condition(
  edit one: Workshop,
  edit other: Workshop,
  number: Int,
  now: Moment,
  hour: Duration,
) -> ProofOnly<Bool> fails nothing {
  claim result

  first = outcome(() => bench.skip_reply(edit one, number, now, hour))
  second = outcome(() => bench.skip_reply(edit other, number, now, hour))
  proof_only(
    if look_alike(old one, old other) { identical(first, second) and look_alike(one, other) }
  )
}

// POST /exercises/:name/start, likewise, and for two exercises that differ only in their faults.
pub fn starting_shows_no_condition(
  edit one: Workshop,
  edit other: Workshop,
  exercise: Exercise,
  twin: Exercise,
  was_tried: Bool,
  job_count: Int,
) -> ProofOnly<Bool> fails nothing {
  claim result

  first = outcome(() => bench.start_reply(edit one, exercise, was_tried, job_count))
  second = outcome(() => bench.start_reply(edit other, twin, was_tried, job_count))
  proof_only(
    if look_alike(old one, old other)
        and (exercise.name, exercise.hours) == (twin.name, twin.hours)
        and exercise.lot.has_models_of(twin.lot) {
      identical(first, second) and look_alike(one, other)
    }
  )
}

// POST /attempt/finish, likewise.
pub fn finishing_shows_no_condition(edit one: Workshop, edit other: Workshop) -> ProofOnly<Bool>
    fails nothing {
  claim result

  first = outcome(() => bench.finish_reply(edit one))
  second = outcome(() => bench.finish_reply(edit other))
  proof_only(
    if look_alike(old one, old other) { identical(first, second) and look_alike(one, other) }
  )
}
