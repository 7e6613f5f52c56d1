// One volunteer's workshop: where the parts are, what state they're in, and the work on the bench.
part attempt, workshop/booking

import json { Json }
import server/store
import ./evidence {
  Clue, Condition, Conditions, Load, Serial, condition_in, max_unseen, would_pass,
}
import ./exercise { Budget, Exercise, Lot }
import ./job { Job, Sign, are_probed_with, are_signs_of, probed_parts }
import ./layout { Layout, Refusal, Tag }
import ./model { Model, Name, Symptom }
import ./queue { Booking, Queue, layout_after }
import ./shipment { Shipment, ShippedPart }
import ./stock { Stock }

// What was seen when a machine was switched on.
pub data Seen is Json { load: Load, symptoms: List<Symptom> }

// How a volunteer has done so far. A machine that's still in use counts only as shipped.
pub data Tally {
  bench_hours: Int = 0,
  torn_down: Int = 0,
  shipped: Int = 0,
  came_back: Int = 0,
  held_up: Int = 0,
}

pub Tally is Json

pub fn Tally.add_job(edit self, entry: Entry) {
  @bench_hours += entry.hours
  if entry.job is :tear_down(_) { @torn_down += 1 }
  if entry.job is :ship(_) { @shipped += 1 }
}

pub fn Tally.add_fate(edit self, settled: Shipment) {
  if settled.report().status is :came_back { @came_back += 1 } else { @held_up += 1 }
}

pub type Workshop {
  pub readonly layout: Layout = Layout(),
  pub readonly stock: Stock = Stock(),
  pub readonly last_runs: Map<Tag, Seen> = Map(),
  pub readonly queue: Queue = Queue(),
  pub readonly tally: Tally = Tally {},
  pub readonly attempt: Attempt? = none,
}
  // Each part in the workshop has a hidden condition, and nothing else has one.
  claim every serial, _ in @layout.parts { @stock.condition(serial) is not none }
  claim every serial, _ in @stock.truth() { @layout.parts.has(serial) }

  // The same goes for the parts that are set aside.
  claim if @attempt?.set_aside is some(own) {
    (every serial, _ in own.layout.parts { own.stock.condition(serial) is not none })
      and every serial, _ in own.stock.truth() { own.layout.parts.has(serial) }
  }

  // Each part in an attempt came after it began, so none of them is also set aside.
  claim if @attempt?.set_aside is some(own) {
    own.layout.last_serial <= @layout.last_serial
      and every serial, _ in @layout.parts { serial > own.layout.last_serial }
  }

  // An attempt's finished and queued jobs never pass its hours.
  claim if @attempt is some(open) {
    (every booking in @queue.bookings { booking.hours >= 0 })
      and @tally.bench_hours - open.hours_before + @queue.bookings.sum(booking => booking.hours)
        <= open.hours
  }

  // Nothing that's done in an attempt touches its hours, or what's set aside.
  claim every method except [start_attempt, finish_attempt] {
    identical(@attempt?.set_aside, (old @attempt)?.set_aside)
      and @attempt?.hours == (old @attempt)?.hours
      and @attempt?.hours_before == (old @attempt)?.hours_before
  }

  // Only a machine that's taken in changes the lot, and only a finished job changes the hours used.
  claim every method except [start_attempt, finish_attempt, receive_from_lot] {
    identical(@attempt, old @attempt)
  }
  claim every method except [finish_job] { @tally.bench_hours == old @tally.bench_hours }

  // Whatever is done in a workshop, each part that stays in it keeps its condition.
  claim every method { @stock.keeps_conditions_of(old @stock) }
  claim every method { @goes_on_from(old self) }

pub Workshop is store.Row

pub fn Workshop.new() -> Workshop { Workshop {} }

// Whether this can be a later state of `earlier`. No number is used again, no part that has left is
// back, and none has a different condition.
pub fn Workshop.goes_on_from(self, earlier: Workshop) -> Bool {
  claim result == is_later_state(self, earlier)

  @layout.last_serial >= earlier.layout.last_serial
    and @layout.last_tag >= earlier.layout.last_tag
    and @queue.last_number >= earlier.queue.last_number
    and earlier.accounts_for(@stock)
    and if @attempt is some(open) { earlier.accounts_for(open.set_aside.stock) } else { true }
}

// The same test, but opaque, so that the proofs about routes needn't look inside it.
spec fn is_later_state(later: Workshop, earlier: Workshop) -> Bool {
  opaque

  later.layout.last_serial >= earlier.layout.last_serial
    and later.layout.last_tag >= earlier.layout.last_tag
    and later.queue.last_number >= earlier.queue.last_number
    and earlier.accounts_for(later.stock)
    and if later.attempt is some(open) { earlier.accounts_for(open.set_aside.stock) }
}

fn Workshop.accounts_for(self, later: Stock) -> Bool {
  later.comes_from(@stock, @attempt?.set_aside.stock, @layout.last_serial)
}

pub proof fn goes_on_by_steps(first: Workshop, second: Workshop, third: Workshop) {
  claim if second.goes_on_from(first) and third.goes_on_from(second) { third.goes_on_from(first) }
}

// Whether a machine would show this symptom, if its parts were in these conditions.
spec fn would_show(
  layout: Layout,
  tag: Tag,
  conditions: Conditions,
  load: Load,
  symptom: Symptom,
) -> Bool {
  any serial, _ in layout.parts {
    layout.can_cause(serial, tag, symptom) and not condition_in(conditions, serial).withstands(load)
  }
}

// Whether it would show these symptoms and no others.
spec fn would_look(layout: Layout, tag: Tag, conditions: Conditions, seen: Seen) -> Bool {
  opaque

  every symptom: Symptom {
    seen.symptoms.has(symptom) == would_show(layout, tag, conditions, seen.load, symptom)
  }
}

// Whether a donation could be in these conditions: its covers are sound, and something is dead.
spec fn could_be_donated(layout: Layout, tag: Tag, conditions: Conditions) -> Bool {
  opaque

  (any serial, part in layout.parts {
    part.machine == tag and condition_in(conditions, serial) is :dead
  })
    and every serial, part in layout.parts {
      if part.machine == tag and layout.machines.get(tag)?.slots.get(part.slot)?.is_cover == true {
        condition_in(conditions, serial) is :sound
      }
    }
}

// Takes in a machine whose parts are in these conditions, in the order of its slots.
pub fn Workshop.receive(edit self, model: Model, conditions: [Condition]) -> Tag {
  require conditions.size == model.slots.size
  claim if succeeds {
    @layout.machines.get(result) == model and every serial, part in @layout.parts {
      if part.machine == result { @stock.condition(serial) == conditions.get(part.slot) }
    }
  }

  // It comes with the true symptoms of a quick run. Any other donation that would show the same
  // ones is still possible.
  claim if succeeds {
    @last_runs.get(result) is some(seen)
      and seen.load is :quick
      and would_look(@layout, result, @stock.truth(), seen)
  }

  claim if succeeds and could_be_donated(@layout, result, @stock.truth()) {
    every other: Conditions {
      @stock.evidence.allows(other)
        == ((old @stock).evidence.allows(other)
          and could_be_donated(@layout, result, other)
          and would_look(@layout, result, other, @last_runs[result]))
    }
  }

  // No other part is touched.
  claim every serial, part in old @layout.parts { @layout.parts.get(serial) == part }

  tag = @layout.receive(model)
  fitted = @layout.fitted(tag)
  for at, serial in fitted {
    invariant @stock.has_all_of(old @stock)
    invariant identical(@stock.evidence, old @stock.evidence)
    invariant every other, part in @layout.parts {
      if part.machine == tag {
        @stock.condition(other)
          == if _rest.has(part.slot) { none } else { conditions.get(part.slot) }
      }
    }

    invariant every other: Serial { @stock.condition(other) is none or @layout.parts.has(other) }

    @stock.add(serial, conditions[at])
  }

  prove every serial, part in @layout.parts {
    if part.machine != tag { (old @layout).parts.has(serial) }
  }

  prove every serial, _ in old @layout.parts { (old @stock).condition(serial) is not none }
  prove every serial, _ in old @layout.parts { @stock.condition(serial) is not none }
  prove every _, part in @layout.parts {
    if part.machine == tag { part.slot < conditions.size }
  }

  prove every serial, part in @layout.parts {
    if part.machine == tag { @stock.condition(serial) == conditions.get(part.slot) }
  }

  prove every serial, _ in @layout.parts { @stock.condition(serial) is not none }
  prove (old self).accounts_for(@stock)
  spec stocked = @stock

  serials = fitted.values()
  prove every serial in serials { @layout.parts.get(serial)?.machine == tag }
  covers = serials.filter(serial => model.slots[@layout.parts[serial].slot].is_cover)
  prove every serial, part in @layout.parts { serials.has(serial) == (part.machine == tag) }
  prove every other: Conditions {
    could_be_donated(@layout, tag, other)
      == (would_pass(other, :soak, covers) and not would_pass(other, :quick, serials))
  }

  signs = job.signs(@layout, tag) catch _ { panic("a machine arrives whole") }
  prove every sign in signs {
    every serial in sign.parts { @layout.parts.get(serial)?.machine == tag }
  }

  @last_runs[tag] = look_over(edit @stock, serials, covers, signs)
  prove identical(@stock.truth(), stocked.truth())
  proof symptoms_tell_all(@layout, tag, stocked, signs, @last_runs[tag])
  tag
}

// This much is known without any bench time: covers are sound, something in a donated machine is
// dead, and the donor has said how it behaves.
fn look_over(edit stock: Stock, parts: [Serial], covers: [Serial], signs: [Sign]) -> Seen {
  proved require every serial in parts { stock.condition(serial) is not none }
  proved require every serial in covers { stock.condition(serial) is not none }
  proved require every sign in signs {
    every serial in sign.parts { stock.condition(serial) is not none }
  }

  claim identical(stock.truth(), (old stock).truth())
  claim result.load is :quick and result.symptoms == symptoms_of(old stock, :quick, signs)
  claim every other: Conditions {
    stock.evidence.allows(other)
      == ((old stock).evidence.allows(other)
        and (old stock).agrees_with(other, :soak, [covers])
        and (old stock).agrees_with(other, :quick, [parts])
        and (old stock).agrees_with(other, :quick, signs.map(sign => sign.parts)))
  }

  _ = stock.passes(:soak, covers)
  _ = stock.passes(:quick, parts)
  watch(edit stock, :quick, signs)
}

spec fn symptoms_of(stock: Stock, load: Load, signs: [Sign]) -> [Symptom] {
  signs.filter(sign => not would_pass(stock.truth(), load, sign.parts)).map(sign => sign.symptom)
}

// A run's list of symptoms tells as much as the results of all of its signs do.
proof fn symptoms_tell_all(layout: Layout, tag: Tag, stock: Stock, signs: [Sign], seen: Seen) {
  require are_signs_of(signs, layout, tag), seen.symptoms == symptoms_of(stock, seen.load, signs)

  claim would_look(layout, tag, stock.truth(), seen)
  claim every other: Conditions {
    would_look(layout, tag, other, seen)
      == stock.agrees_with(other, seen.load, signs.map(sign => sign.parts))
  }

  prove every other: Conditions {
    every sign in signs {
      would_show(layout, tag, other, seen.load, sign.symptom)
        == not would_pass(other, seen.load, sign.parts)
    }
  }

  prove every sign in signs {
    seen.symptoms.has(sign.symptom) == not would_pass(stock.truth(), seen.load, sign.parts)
  }

  prove every other: Conditions {
    every symptom: Symptom {
      if seen.symptoms.has(symptom) or would_show(layout, tag, other, seen.load, symptom) {
        any sign in signs { sign.symptom == symptom }
      }
    }
  }
}

fn watch(edit stock: Stock, load: Load, signs: [Sign]) -> Seen {
  proved require every sign in signs {
    every serial in sign.parts { stock.condition(serial) is not none }
  }

  claim identical(stock.truth(), (old stock).truth())
  claim result.load == load and result.symptoms == symptoms_of(old stock, load, signs)
  claim stock.has_learned(old stock, load, signs.map(sign => sign.parts))

  var symptoms = List<Symptom>()
  for done, sign in signs {
    invariant identical(stock.truth(), (old stock).truth())
    invariant symptoms == symptoms_of(old stock, load, signs[..done])
    invariant stock.has_learned(old stock, load, signs[..done].map(each => each.parts))

    if not stock.passes(load, sign.parts) { symptoms.push(sign.symptom) }
  }

  Seen { load, symptoms }
}

pub data Reading { parts: List<Serial>, passed: Bool }

// A finished job. A run has `symptoms`, and a probe has a `reading`.
pub data Entry {
  number: Int,
  job: Job,
  hours: Int,
  finished_at: Moment,
  symptoms: List<Symptom>? = none,
  reading: Reading? = none,
  exercise: Name? = none,
}

pub Entry is Json

pub fn Entry.booking(self) -> Booking {
  Booking { number: @number, job: @job, hours: @hours, finishes_at: @finished_at }
}

pub data Finished { entry: Entry, shipment: Shipment? = none }

// Finishes the job in progress, if its time is up.
pub fn Workshop.finish_job(edit self, now: Moment, hour: Duration) -> Finished? {
  // Until a job's time is up, nothing moves and nothing is learned.
  claim (result is not none) == ((old @queue).next_finish() is some(finish) and finish <= now)
  claim if result is none {
    identical(@layout, old @layout) and identical(@stock, old @stock)
  }

  // A part is shipped in the condition that it had.
  claim if result?.shipment is some(shipment) {
    every part in shipment.contents() { (old @stock).condition(part.serial) == part.condition }
  }

  // A machine's time in use starts when its job was to finish, however late that's noticed.
  claim if result is some(done) and done.shipment is some(shipment) {
    shipment.is_timed_from(done.entry.finished_at, hour)
  }

  // A shipment has just the parts that were in its machine, and none of them is still here.
  claim if result?.shipment is some(shipment) {
    every serial, part in old @layout.parts {
      shipment.has_part(serial) == (part.machine == shipment.machine)
    }
  }

  claim if result?.shipment is some(shipment) {
    not @layout.machines.has(shipment.machine)
      and every part in shipment.contents() { not @layout.parts.has(part.serial) }
  }

  // No part is lost. It's still here, or was shipped, or the job was to bin it.
  claim if result is some(done) {
    every serial, _ in old @layout.parts {
      @layout.parts.has(serial)
        or done.shipment?.has_part(serial) == true
        or done.entry.job is :bin(binned) and binned.part == serial
    }
  }

  // What's done is the first job in the queue, and the journal is told of that one.
  claim if result is some(Finished { entry, .. }) {
    old @queue.bookings == [entry.booking()] + @queue.bookings and every serial: Serial {
      @layout.parts.get(serial) == entry.job.leaves(old @layout, serial)
    }
  }

  // A test's entry has its true result, and the evidence gains that and no more.
  claim if result is some(Finished { entry, .. }) and entry.job is :probe(probe) {
    entry.reading is some(Reading { parts, passed })
      and are_probed_with(parts, old @layout, probe.part)
      and passed == would_pass((old @stock).truth(), probe.load, parts)
      and @stock.has_learned(old @stock, probe.load, [parts])
  }

  claim if result is some(Finished { entry, .. }) and entry.job is :run(run) {
    any signs: List<Sign> {
      are_signs_of(signs, old @layout, run.machine)
        and entry.symptoms == symptoms_of(old @stock, run.load, signs)
        and @stock.has_learned(old @stock, run.load, signs.map(sign => sign.parts))
    }
  }

  // A run shows its true symptoms, and rules out just the conditions that would look different.
  claim if result is some(Finished { entry, .. }) and entry.job is :run(run) {
    @last_runs.get(run.machine) is some(seen)
      and (seen.load, entry.symptoms) == (run.load, some(seen.symptoms))
      and would_look(old @layout, run.machine, (old @stock).truth(), seen)
      and every other: Conditions {
        @stock.evidence.allows(other)
          == ((old @stock).evidence.allows(other)
            and would_look(old @layout, run.machine, other, seen))
      }
  }

  // However long the game, few clues are kept that aren't shown.
  claim if result is not none {
    @stock.evidence.clues.size <= @stock.evidence.telling_clues().size + max_unseen
  }

  // What's done in an attempt carries its exercise.
  claim if result is some(done) {
    done.entry.exercise == (old self).exercise()
      and if done.shipment is some(shipment) { shipment.exercise == done.entry.exercise }
  }

  // The tally gains the job's hours, and says nothing of a machine's fate when it's shipped.
  claim @tally.bench_hours == old @tally.bench_hours + (result?.entry.hours else 0)
  claim (@tally.came_back, @tally.held_up) == (old @tally.came_back, old @tally.held_up)

  // No other job shows anything, or makes the evidence forget a part that's still here.
  claim if result is some(Finished { entry, .. }) and entry.job is not :run(_) | :probe(_) {
    entry.symptoms is none and entry.reading is none and @stock.knows_as_much_as(old @stock)
  }

  Booking { number, job, hours, finishes_at } = try @queue.pop_finished(now)
  exercise = @exercise()
  work = job.carry_out(edit @layout) catch _ { panic("a queued job can be done") }
  var done = Finished { entry: Entry { number, job, hours, finished_at: finishes_at, exercise } }
  match work.effect {
    :moved => {}
    :ran(tag, load, signs) => {
      seen = watch(edit @stock, load, signs)
      proof symptoms_tell_all(old @layout, tag, old @stock, signs, seen)
      done.entry.symptoms = seen.symptoms
      @last_runs[tag] = seen
    }
    :probed(load, parts) => {
      done.entry.reading = Reading { parts, passed: @stock.passes(load, parts) }
    }
    :binned(serial) => _ = @stock.release(serial)
    :shipped(tag, model, parts) => {
      done.shipment =
        Shipment(tag, model, release_all(edit @stock, parts), finishes_at, hour, exercise)
    }
  }

  @stock.drop_spent_clues()
  @tally.add_job(done.entry)
  @last_runs.retain((tag, _) => @layout.machines.has(tag))
  done
}

fn release_all(edit stock: Stock, parts: [(Serial, Name)]) -> List<ShippedPart> {
  proved require every part in parts { stock.condition(part.0) is not none }
  proved require every j in 0..parts.size {
    every i in 0..j { parts[i].0 != parts[j].0 }
  }

  claim result.size == parts.size and every at, part in result { part.serial == parts[at].0 }
  claim every part in result { (old stock).condition(part.serial) == part.condition }
  claim every serial: Serial {
    stock.condition(serial)
      == if parts.any(part => part.0 == serial) { none } else { (old stock).condition(serial) }
  }

  claim stock.knows_as_much_as(old stock)

  var released = List<ShippedPart>()
  for done, (serial, name) in parts {
    invariant every other: Serial {
      stock.condition(other)
        == if parts[..done].any(part => part.0 == other) {
          none
        } else {
          (old stock).condition(other)
        }
    }

    released.push(ShippedPart { serial, name, condition: stock.release(serial) })
  }

  released
}

// Makes a shipped machine's fate known, and counts it.
pub fn Workshop.settle(edit self, edit shipment: Shipment) {
  claim shipment.goes_on_from(old shipment)

  shipment.settle()
  @tally.add_fate(shipment)
}

// A part that may be faulty. `is_certain` says that it can't be sound, and `clues` counts the
// failures that it could explain.
pub data Suspect is Json {
  serial: Serial,
  name: Name,
  could_be: List<Condition>,
  is_certain: Bool,
  clues: Int,
}

// Whether every part in that place is sound, or else is among `suspects` with its real fault.
pub spec fn Workshop.has_real_faults_in(self, suspects: [Suspect], place: Tag?) -> Bool {
  every serial, part in @layout.parts {
    if part.machine == place {
      @stock.condition(serial) is some(real)
        and (real is :sound
          or any suspect in suspects { suspect.serial == serial and suspect.could_be.has(real) })
    }
  }
}

// Returns the suspects in a machine, or on the shelf if `place` is none. Certain ones come first,
// and then those that the most clues point to.
pub fn Workshop.suspects(self, place: Tag?) -> List<Suspect> {
  // Every real fault is listed.
  claim @has_real_faults_in(result, place)

  // So is every other fault that the evidence leaves open.
  claim every serial, part in @layout.parts {
    every fault: Condition {
      if part.machine == place and fault is not :sound and @stock.evidence.could_be(serial, fault) {
        any suspect in result { suspect.serial == serial and suspect.could_be.has(fault) }
      }
    }
  }

  // Each suspect is there, and has a fault that it could be.
  claim every suspect in result {
    @layout.parts.get(suspect.serial) is some(part)
      and part.machine == place
      and not suspect.could_be.is_empty()
      and not suspect.could_be.has(:sound)
  }

  // Nothing that the evidence rules out is listed.
  claim every suspect in result {
    every fault in suspect.could_be { @stock.evidence.could_be(suspect.serial, fault) }
  }

  // A sound part is never called certainly faulty.
  claim every suspect in result {
    if suspect.is_certain { @stock.condition(suspect.serial) != some(:sound) }
  }

  clues = @stock.evidence.telling_clues()
  found = @layout.parts.entry_list().filter_map(entry => {
    if entry.value.machine == place { @suspect(entry.key, entry.value.name, clues) } else { none }
  })

  found.sorted_by(suspect => (not suspect.is_certain, -suspect.clues, -suspect.could_be.size))
}

fn Workshop.suspect(self, serial: Serial, name: Name, clues: [Clue]) -> Suspect? {
  could_be = @stock.possible_faults(serial)
  if could_be.is_empty() { return none }
  Suspect {
    serial,
    name,
    could_be,
    is_certain: not @stock.evidence.could_be(serial, :sound),
    clues: clues.count(clue => clue.parts.has(serial)),
  }
}
