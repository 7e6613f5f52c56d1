// Checks that a change to a volunteer's rows is one that the game allows, whichever route made it.
// It does the newly finished jobs again on the workshop as it was, and compares the outcome.
import ./access { Viewer }
import ./layout { Tag }
import ./model { Name }
import ./queue { Booking }
import ./state { State }
import ./workshop { Tally, Workshop }

// The workshop as it should be after a change's jobs, with their numbers and what they shipped.
// `began_in` is the exercise that was being attempted before the change.
pub type Replay {
  workshop: Workshop,
  began_in: Name?,
  numbers: Set<Int> = Set(),
  shipped: Set<Tag> = Set(),
}

// Finishes each job at the front of the queue that `after` has in its journal. Returns none if its
// time isn't up, or if its entry or its shipment isn't what the job really gives.
pub fn Replay.of(before: State, after: State, viewer: Viewer, now: Moment) -> Replay? {
  id = viewer.volunteer()
  workshop = access.workshop(before, viewer)
  began_in = workshop.exercise()
  var replay = Replay { workshop, began_in }
  while replay.workshop.queue.bookings.first()?.number is some(number) {
    saved = after.journal.get((id, number)) else break
    done = try replay.workshop.finish_job(now, any_pace)
    if done.entry != viewer.open(saved) { return none }
    replay.numbers.add(number)
    shipment = done.shipment else continue
    if not viewer.open(try after.shipments.get((id, shipment.machine)))
        .is_same_at_any_pace(shipment) {
      return none
    }

    replay.shipped.add(shipment.machine)
  }

  replay
}

// A rule can't read the settings, so it doesn't check when a new shipment is due.
const any_pace = 1h

// After its jobs, a change may start an attempt, take in machines from its lot, or finish it. This
// does the same, and returns whether that's allowed and gives just what was saved.
pub fn Replay.follow_attempt(edit self, before: State, saved: Workshop) -> Bool {
  if @workshop.attempt is none {
    name = saved.exercise() else return true
    exercise = before.exercises.get(name) else return false

    // A second try and too few jobs left each have a rule of their own, which doesn't take
    // `start_attempt`'s word for it. So neither is refused here.
    @workshop.start_attempt(exercise, was_tried: false, job_count: 0) catch _ { return false }
  }

  if saved.attempt is none {
    _ = @workshop.finish_attempt() catch _ { return false }
  } else {
    for tag, model in saved.layout.machines {
      if tag > @workshop.layout.last_tag {
        _ = @workshop.receive_from_lot(model) catch _ { return false }
      }
    }
  }

  saved.attempt == @workshop.attempt and saved.stock == @workshop.stock
}

// Whether those jobs account for every new entry and shipment.
pub fn Replay.explains_history(self, before: State, after: State) -> Bool {
  after.journal.all_changes(
    before.journal,
    ((_, number), was, _) => was is not none or @numbers.has(number),
  )
    and after.shipments.all_changes(
      before.shipments,
      ((_, tag), was, _) => was is not none or @shipped.has(tag),
    )
}

// Whether every part that was there is where those jobs left it, and any other is in a new machine.
pub fn Replay.explains_layout(self, saved: Workshop) -> Bool {
  expected = @workshop.layout
  (every serial, part in expected.parts { saved.layout.parts.get(serial) == part })
    and (every tag, model in expected.machines { saved.layout.machines.get(tag) == model })
    and every serial, part in saved.layout.parts {
      expected.parts.has(serial) or part.machine is some(tag) and tag > expected.last_tag
    }
}

// Whether all that's known of those parts is what was known before, and what those jobs showed.
pub fn Replay.explains_evidence(self, saved: Workshop) -> Bool {
  saved.stock.evidence.agrees_up_to(@workshop.stock.evidence, @workshop.layout.last_serial)
    and every tag, seen in @workshop.last_runs { saved.last_runs.get(tag) == seen }
}

// Whether the other jobs are still queued, apart from canceling or skipping some that weren't due.
pub fn Replay.explains_queue(self, saved: Workshop, now: Moment) -> Bool {
  expected = @workshop.queue
  kept = saved.queue.bookings.filter(booking => booking.number <= expected.last_number)
  var same = 0
  while same < kept.size and expected.bookings.get(same) == kept[same] { same += 1 }

  expected.bookings[same..].all(booking => booking.finishes_at > now)
    and (same == kept.size or @explains_skip(kept, same, now))
}

// Whether `kept` is what skipping the job at `gap` leaves. The pace is taken from the first job
// that moved and has any hours.
fn Replay.explains_skip(self, kept: [Booking], gap: Int, now: Moment) -> Bool {
  skipped = @workshop.queue.bookings.get(gap) else return false
  free_at = max(now, kept.get(gap - 1)?.finishes_at else now)
  timed = kept[gap..].first_where(booking => booking.hours > 0)
  hour = timed.map(booking => (booking.finishes_at - free_at) / booking.hours) else any_pace
  if hour <= 0s { return false }

  var queue = copy @workshop.queue
  queue.skip(@workshop.layout, skipped.number, now, hour) catch _ { return false }
  queue.bookings == kept
}

// Whether the tally has gained just those jobs, and the fates that became known in this change.
pub fn Replay.explains_tally(
  self,
  before: State,
  after: State,
  viewer: Viewer,
  saved: Workshop,
) -> Bool {
  var expected = @workshop.tally
  _ = after.shipments.all_changes(before.shipments, (_, was, now) => {
    if was is not none and now is some(stored) {
      if viewer.open(stored).report().status is :came_back {
        expected.came_back += 1
      } else {
        expected.held_up += 1
      }
    }

    true
  })

  saved.tally == expected
}

// Whether a scorecard is new just when its attempt begins, is open just while that is, and counts
// just that attempt's jobs and fates.
pub fn Replay.explains_scorecards(self, before: State, after: State, viewer: Viewer) -> Bool {
  ends_in = @workshop.exercise()
  var tallies = Map<Text, Tally>()
  for exercise in [@began_in, ends_in] {
    expect_tally(edit tallies, before, viewer, exercise, _ => {})
  }

  _ = after.journal.all_changes(before.journal, (_, _, now) => {
    entry = viewer.open(now else return true)
    expect_tally(edit tallies, before, viewer, entry.exercise, tally => tally.add_job(entry))
    true
  })

  _ = after.shipments.all_changes(before.shipments, (_, was, now) => {
    shipment = viewer.open(now else return true)
    if was is not none {
      expect_tally(
        edit tallies,
        before,
        viewer,
        shipment.exercise,
        tally => tally.add_fate(shipment),
      )
    }

    true
  })

  after.scorecards.all_changes(before.scorecards, ((_, exercise), _, _) => tallies.has(exercise))
    and tallies.all((exercise, tally) => {
      card = access.scorecard(after, viewer, exercise) else return false
      is_new = access.scorecard(before, viewer, exercise) is none
      card.tally == tally
        and card.is_open == (ends_in == exercise)
        and is_new == (card.is_open and @began_in != exercise)
    })
}

// Adds to the tally that's expected for an exercise, which starts as it was saved.
fn expect_tally(
  edit tallies: Map<Text, Tally>,
  before: State,
  viewer: Viewer,
  exercise: Name?,
  count: fn(edit Tally),
) {
  name = exercise else return
  count(
    edit tallies.get_or_insert(name, access.scorecard(before, viewer, name)?.tally else Tally {})
  )
}
