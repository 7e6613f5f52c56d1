// An attempt at an exercise, which has the rack and the shelf to itself until it's finished.
part of workshop

// A volunteer's own machines and parts, and all that's known of them.
pub data Belongings { layout: Layout, stock: Stock, last_runs: Map<Tag, Seen> }

pub data Attempt {
  exercise: Name,
  hours: Budget,
  hours_before: Int,  // the volunteer's bench hours when it began
  lot: Lot,           // the machines that are still to come
  set_aside: Belongings,
}

pub type AttemptRefusal = already_tried | in_attempt | no_attempt | bench_busy | journal_full

// Returns the exercise that's being attempted, if any.
pub fn Workshop.exercise(self) -> Name? { @attempt?.exercise }

// Returns the hours that an attempt will have left once its queue is done.
pub fn Workshop.hours_left(self) -> Int? {
  open = try @attempt
  used = @tally.bench_hours - open.hours_before
  open.hours - used - @queue.hours()
}

// Whether just these are on the rack and the shelf. The numbering may have moved on.
spec fn Workshop.has_just(self, own: Belongings) -> Bool {
  identical(@layout.machines, own.layout.machines)
    and identical(@layout.parts, own.layout.parts)
    and identical(@stock, own.stock)
    and identical(@last_runs, own.last_runs)
}

// `was_tried` says whether the volunteer has ever started this exercise, and `job_count` is how
// many jobs they have, finished or queued.
pub fn Workshop.start_attempt(edit self, exercise: Exercise, was_tried: Bool, job_count: Int) {
  claim succeeds
    == (not was_tried
      and old @attempt is none
      and (old @queue).bookings.is_empty()
      and job_count + exercise.hours <= max_jobs)
  claim if fails { identical(self, old self) }
  claim if succeeds { @layout.machines.is_empty() and @layout.parts.is_empty() }
  claim if succeeds {
    @attempt is some(open)
      and (open.exercise, open.hours, open.lot) == (exercise.name, exercise.hours, exercise.lot)
      and open.hours_before == @tally.bench_hours
      and (old self).has_just(open.set_aside)
  }

  if was_tried { fail AttemptRefusal.already_tried }
  if @attempt is not none { fail AttemptRefusal.in_attempt }
  if not @queue.bookings.is_empty() { fail AttemptRefusal.bench_busy }
  if job_count > max_jobs - exercise.hours { fail AttemptRefusal.journal_full }
  set_aside = Belongings {
    layout: replace(edit @layout, Layout()),
    stock: replace(edit @stock, Stock()),
    last_runs: replace(edit @last_runs, Map()),
  }

  @layout.skip_numbers_of(set_aside.layout)
  @attempt = Attempt {
    exercise: exercise.name,
    hours: exercise.hours,
    hours_before: @tally.bench_hours,
    lot: exercise.lot,
    set_aside,
  }
}

// Takes in the lot's next machine of this model.
pub fn Workshop.receive_from_lot(edit self, model: Model) -> Tag {
  require @attempt is not none

  // It arrives as any donation does, in the conditions that the lot gave.
  claim before Workshop.receive(_, received, conditions) {
    received == model and Lot.take_next(_, model) returned some(conditions)
  }

  claim if succeeds and old @attempt is some(was) {
    @attempt is some(open) and any conditions: List<Condition> {
      open.lot.has_given(was.lot, model, conditions) and every serial, part in @layout.parts {
        if part.machine == result { @stock.condition(serial) == conditions.get(part.slot) }
      }
    }
  }

  // A refusal uses up nothing.
  claim if fails { identical(self, old self) }

  @layout.check_room_for(model)
  edit open = @attempt else panic("an attempt is open")
  conditions = open.lot.take_next(model) else fail Refusal.not_in_lot
  @receive(model, conditions)
}

// Clears away what's left of the attempt, and returns its exercise.
pub fn Workshop.finish_attempt(edit self) -> Name {
  claim succeeds == (old @attempt is not none and (old @queue).bookings.is_empty())
  claim if fails { identical(self, old self) }
  claim if succeeds {
    @attempt is none
      and old @attempt is some(was)
      and result == was.exercise
      and @has_just(was.set_aside)
  }

  Attempt { exercise, set_aside, .. } = copy @attempt else fail AttemptRefusal.no_attempt
  if not @queue.bookings.is_empty() { fail AttemptRefusal.bench_busy }
  leftovers = replace(edit @layout, set_aside.layout)
  @layout.skip_numbers_of(leftovers)
  @stock = set_aside.stock
  @last_runs = set_aside.last_runs
  @attempt = none
  exercise
}
