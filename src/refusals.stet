// The replies for whatever a workshop won't do.
import error
import ./layout { Refusal, max_parts_in_workshop, rack_size }
import ./queue { NotSkipped }
import ./workshop { AttemptRefusal, NotBooked, max_jobs, max_queued }

pub fn to_error(refusal: Refusal) -> error.Error {
  match refusal {
    :no_such_machine(tag) =>
      error.conflict("machine {tag} isn't on the rack", code: "no_such_machine")
    :no_such_part(serial) =>
      error.conflict("part {serial} isn't in the workshop", code: "no_such_part")
    :covered_by(serial) => error.conflict("part {serial} has to come off first", code: "covered")
    :on_shelf(serial) => error.conflict("part {serial} is on the shelf", code: "on_shelf")
    :in_machine(serial) => error.conflict("part {serial} is in a machine", code: "in_machine")
    :does_not_fit(serial) => error.conflict("part {serial} doesn't fit there", code: "does_not_fit")
    :slot_taken(serial) => error.conflict("part {serial} is in that slot", code: "slot_taken")
    :missing_parts(tag) => error.conflict("machine {tag} has parts missing", code: "missing_parts")
    :rack_full => error.conflict(
      "the rack holds {rack_size} machines, so ship one or tear one down",
      code: "rack_full",
    )
    :shelf_full => error.conflict(
      "a workshop holds {max_parts_in_workshop} parts, so bin some",
      code: "shelf_full",
    )
    :not_in_lot => error.conflict("the lot has no machine of that model left", code: "not_in_lot")
  }
}

pub fn booking_error(failure: NotBooked) -> error.Error {
  match failure {
    :too_many_clues => error.conflict(
      "probe a part on the shelf, or bin or ship some suspect parts before more tests",
      code: "too_many_clues",
    )
    :queue_full => error.conflict("the queue holds {max_queued} jobs", code: "queue_full")
    :refused(at, why) => error.with_field(to_error(why), "jobs[{at}]")
    :journal_full => error.conflict(
      "a volunteer may have {max_jobs} jobs in all, finished or queued",
      code: "journal_full",
    )
    :over_budget => error.conflict("the attempt has too few hours left", code: "over_budget")
  }
}

pub fn skipping_error(failure: NotSkipped) -> error.Error {
  match failure {
    :not_queued => error.not_found()
    :needed_by(number) =>
      error.conflict("job {number} couldn't be done without it", code: "needed_later")
    :over_budget => error.conflict(
      "without it, the other jobs would pass the attempt's hours",
      code: "over_budget",
    )
  }
}

pub fn attempt_error(refusal: AttemptRefusal) -> error.Error {
  match refusal {
    :already_tried => error.conflict("an exercise can only be started once", code: "already_tried")
    :in_attempt => error.conflict("finish the open attempt first", code: "in_attempt")
    :no_attempt => error.conflict("no attempt is open", code: "no_attempt")
    :bench_busy => error.conflict("wait for the queued jobs, or cancel them", code: "bench_busy")
    :journal_full => error.conflict(
      "fewer of your {max_jobs} jobs are left than the exercise has hours",
      code: "journal_full",
    )
  }
}
