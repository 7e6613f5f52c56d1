// One volunteer's workshop: where the parts are, what state they're in, and the work on the bench.
// This file has the type and what's always true of it, and each subject has a file in workshop/.
part workshop/suspects, workshop/intake, workshop/symptoms, workshop/booking, workshop/finishing
part workshop/journal, workshop/shipping, workshop/tally, workshop/attempt

import json { Json }
import server/store
import ./evidence {
  Clue, Condition, Conditions, Load, Serial, condition_in, max_unseen, would_pass,
}
import ./exercise { Budget, Exercise, Lot }
import ./job { Job, Sign, are_probed_with, are_signs_of, probed_parts }
import ./layout { Layout, Refusal, Tag }
import ./model { Model, Name, Symptom }
import ./queue { Booking, Queue, layout_after }
import ./shipment { Shipment, ShippedPart }
import ./stock { Stock }

pub type Workshop {
  pub readonly layout: Layout = Layout(),
  pub readonly stock: Stock = Stock(),
  pub readonly last_runs: Map<Tag, Seen> = Map(),
  pub readonly queue: Queue = Queue(),
  pub readonly tally: Tally = Tally {},
  pub readonly attempt: Attempt? = none,
}
  // Each part in the workshop has a hidden condition, and nothing else has one.
  claim every serial, _ in @layout.parts { @stock.condition(serial) is not none }
  claim every serial, _ in @stock.truth() { @layout.parts.has(serial) }

  // The same goes for the parts that are set aside.
  claim if @attempt?.set_aside is some(own) {
    (every serial, _ in own.layout.parts { own.stock.condition(serial) is not none })
      and every serial, _ in own.stock.truth() { own.layout.parts.has(serial) }
  }

  // Each part in an attempt came after it began, so none of them is also set aside.
  claim if @attempt?.set_aside is some(own) {
    own.layout.last_serial <= @layout.last_serial
      and every serial, _ in @layout.parts { serial > own.layout.last_serial }
  }

  // An attempt's finished and queued jobs never pass its hours.
  claim if @attempt is some(open) {
    (every booking in @queue.bookings { booking.hours >= 0 })
      and @tally.bench_hours - open.hours_before + @queue.bookings.sum(booking => booking.hours)
        <= open.hours
  }

  // Nothing that's done in an attempt touches its hours, or what's set aside.
  claim every method except [start_attempt, finish_attempt] {
    identical(@attempt?.set_aside, (old @attempt)?.set_aside)
      and @attempt?.hours == (old @attempt)?.hours
      and @attempt?.hours_before == (old @attempt)?.hours_before
  }

  // Only a machine that's taken in changes the lot, and only a finished job changes the hours used.
  claim every method except [start_attempt, finish_attempt, receive_from_lot] {
    identical(@attempt, old @attempt)
  }
  claim every method except [finish_job] { @tally.bench_hours == old @tally.bench_hours }

  // Whatever is done in a workshop, each part that stays in it keeps its condition.
  claim every method { @stock.keeps_conditions_of(old @stock) }
  claim every method { @goes_on_from(old self) }

pub Workshop is store.Row

pub fn Workshop.new() -> Workshop { Workshop {} }

// Whether this can be a later state of `earlier`. No number is used again, no part that has left is
// back, and none has a different condition.
pub fn Workshop.goes_on_from(self, earlier: Workshop) -> Bool {
  claim result == is_later_state(self, earlier)

  @layout.last_serial >= earlier.layout.last_serial
    and @layout.last_tag >= earlier.layout.last_tag
    and @queue.last_number >= earlier.queue.last_number
    and earlier.accounts_for(@stock)
    and if @attempt is some(open) { earlier.accounts_for(open.set_aside.stock) } else { true }
}

// The same test, but opaque, so that the proofs about routes needn't look inside it.
spec fn is_later_state(later: Workshop, earlier: Workshop) -> Bool {
  opaque

  later.layout.last_serial >= earlier.layout.last_serial
    and later.layout.last_tag >= earlier.layout.last_tag
    and later.queue.last_number >= earlier.queue.last_number
    and earlier.accounts_for(later.stock)
    and if later.attempt is some(open) { earlier.accounts_for(open.set_aside.stock) }
}

fn Workshop.accounts_for(self, later: Stock) -> Bool {
  later.comes_from(@stock, @attempt?.set_aside.stock, @layout.last_serial)
}

pub proof fn goes_on_by_steps(first: Workshop, second: Workshop, third: Workshop) {
  claim if second.goes_on_from(first) and third.goes_on_from(second) { third.goes_on_from(first) }
}
