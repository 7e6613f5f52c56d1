// The jobs that a volunteer can queue: what each one moves, what it tests, and how long it takes.
// None of that depends on a hidden condition, so a job's effect is known as soon as it's queued.
import json { Json }
import ./evidence { Load, Serial }
import ./layout { Layout, Part, Refusal, Tag }
import ./model { Model, Name, Symptom }

pub type Job =
  | run(Run)
  | probe(Probe)
  | remove(OnePart)
  | fit(Fitting)
  | swap(Swap)
  | tear_down(OneMachine)
  | bin(OnePart)
  | ship(OneMachine)

pub Job is Json { tag = :member("do") }

pub data Run { machine: Tag, load: Load = :quick }
pub data Probe { part: Serial, load: Load = :quick }
pub data OnePart { part: Serial }
pub data Fitting { part: Serial, machine: Tag }
pub data Swap { part: Serial, other: Serial }
pub data OneMachine { machine: Tag }

// A symptom shows unless all of these parts withstand the load.
pub data Sign { symptom: Symptom, parts: List<Serial> }

// What's left to do once the parts have moved, which takes their hidden conditions.
pub type Effect =
  | moved
  | ran(machine: Tag, load: Load, signs: List<Sign>)
  | probed(load: Load, parts: List<Serial>)
  | binned(Serial)
  | shipped(machine: Tag, model: Name, parts: List<(Serial, Name)>)

pub data Work { hours: Int, effect: Effect = :moved }

table test_hours(load: Load) -> Int {
  :quick => 1
  :soak  => 6
}

const packing_hours = 1

// What a job makes of a part, which is none if it's no longer in the workshop.
pub spec fn Job.leaves(self, before: Layout, serial: Serial) -> Part? {
  was = try before.parts.get(serial)
  match self {
    :remove(OnePart { part }) if serial == part => Part { ..was, machine: none }
    :fit(Fitting { part, machine }) if serial == part => Part { ..was, machine }
    :swap(Swap { part, other }) if serial == part =>
      before.parts.get(other).map(twin => Part { ..was, machine: twin.machine })
    :swap(Swap { part, other }) if serial == other =>
      before.parts.get(part).map(twin => Part { ..was, machine: twin.machine })
    :tear_down(OneMachine { machine }) if was.machine == machine => Part { ..was, machine: none }
    :bin(OnePart { part }) if serial == part => none
    :ship(OneMachine { machine }) if was.machine == machine => none
    else => was
  }
}

pub spec fn Job.has_effect(self, before: Layout, effect: Effect) -> Bool {
  match self {
    :run(run) => effect is :ran(tag, load, found)
      and (tag, load) == (run.machine, run.load)
      and are_signs_of(found, before, tag)
    :probe(probe) => effect is :probed(load, parts)
      and load == probe.load
      and are_probed_with(parts, before, probe.part)
    :bin(bin) => effect == :binned(bin.part)
    :ship(ship) => effect is :shipped(tag, _, _) and tag == ship.machine
    :remove(_) | :fit(_) | :swap(_) | :tear_down(_) => effect is :moved
  }
}

// A quick test takes 1 bench hour, and a soak takes 6.
pub spec fn Job.may_take(self, hours: Int) -> Bool {
  match self {
    :run(Run { load, .. }) | :probe(Probe { load, .. }) => hours
      == if load is :soak { 6 } else { 1 }
    else => hours >= 0
  }
}

pub spec fn Effect.takes_away(self, serial: Serial) -> Bool {
  match self {
    :binned(binned) => binned == serial
    :shipped(_, _, parts) => any part in parts { part.0 == serial }
    :moved | :ran(_, _, _) | :probed(_, _) => false
  }
}

// If this fails, `layout` may be left with the job half done.
pub fn Job.carry_out(self, edit layout: Layout) -> Work {
  // A job moves the parts that it's meant to, and no others.
  claim if succeeds {
    every serial: Serial { layout.parts.get(serial) == @leaves(old layout, serial) }
  }

  // No part is lost. Each is still in the workshop, or else is named as binned or shipped.
  claim if succeeds {
    every serial: Serial {
      result.effect.takes_away(serial)
        == ((old layout).parts.has(serial) and not layout.parts.has(serial))
    }
  }

  // A test puts the load that was asked for on the right parts, and no other job tests anything.
  claim if succeeds { @has_effect(old layout, result.effect) }

  claim if succeeds and result.effect is :shipped(tag, _, parts) {
    are_whole(parts, old layout, tag)
  }

  claim if succeeds and self is :ship(gone) | :tear_down(gone) {
    not layout.machines.has(gone.machine)
  }

  claim if succeeds { @may_take(result.hours) }

  // A probe reaches its part, and a swap reaches both of its.
  claim if succeeds and self is :probe(Probe { part, .. }) {
    (old layout).parts.get(part) is some(was) and (old layout).is_exposed(was)
  }

  claim if succeeds and self is :swap(Swap { part, other }) {
    every serial, was in (old layout).parts {
      if serial == part or serial == other { (old layout).is_exposed(was) }
    }
  }

  match self {
    :run(Run { machine, load }) => {
      Work { hours: test_hours(load), effect: :ran(machine, load, signs(layout, machine)) }
    }
    :probe(Probe { part, load }) => {
      Work { hours: test_hours(load), effect: :probed(load, probed_parts(layout, part)) }
    }
    :remove(OnePart { part }) => Work { hours: layout.remove(part) }
    :fit(Fitting { part, machine }) => Work { hours: layout.fit(part, machine) }
    :swap(Swap { part, other }) => Work { hours: exchange(edit layout, part, other) }
    :tear_down(OneMachine { machine }) => Work { hours: tear_down(edit layout, machine) }
    :bin(OnePart { part }) => {
      layout.bin(part)
      Work { hours: 0, effect: :binned(part) }
    }
    :ship(OneMachine { machine }) => Work {
      hours: packing_hours,
      effect: ship(edit layout, machine),
    }
  }
}

// Whether `parts` are just the one in a machine's slot, and those in the slots that it needs.
spec fn are_behind(parts: [Serial], layout: Layout, tag: Tag, at: Int) -> Bool {
  opaque

  claim if result { parts.all(serial => layout.parts.has(serial)) }

  layout.machines.get(tag)?.slots.get(at) is some(slot)
    and (every serial in parts { layout.parts.has(serial) })
    and every serial, part in layout.parts {
      parts.has(serial) == (part.machine == tag and (part.slot == at or slot.needs.has(part.slot)))
    }
}

// Whether there's one sign for each of a machine's symptoms, with the parts that can cause it.
pub spec fn are_signs_of(found: [Sign], layout: Layout, tag: Tag) -> Bool {
  layout.machines.get(tag) is some(model)
    and found.map(sign => sign.symptom) == model.symptoms()
    and every sign in found {
      every serial: Serial {
        sign.parts.has(serial) == layout.can_cause(serial, tag, sign.symptom)
      }
    }
}

// Returns what can be seen by switching a machine on. Its covers may be off.
pub fn signs(layout: Layout, tag: Tag) -> List<Sign> {
  claim if succeeds { are_signs_of(result, layout, tag) }

  model = layout.model(tag)
  fitted = layout.fitted(tag)
  for at, slot in model.slots {
    if not slot.is_cover and not fitted.has(at) { fail Refusal.missing_parts(tag) }
  }

  model.symptoms().map(symptom => {
    Sign { symptom, parts: parts_in(layout, fitted, tag, model.causes(symptom)) }
  })
}

// A part on the shelf is tested alone. One in a machine is tested along with all that it needs.
pub spec fn are_probed_with(parts: [Serial], layout: Layout, serial: Serial) -> Bool {
  layout.parts.get(serial) is some(part)
    and if part.machine is some(tag) {
      are_behind(parts, layout, tag, part.slot)
    } else {
      parts == [serial]
    }
}

pub fn probed_parts(layout: Layout, serial: Serial) -> List<Serial> {
  claim if succeeds {
    layout.parts.get(serial) is some(part) and layout.is_exposed(part)
  }

  claim if succeeds { are_probed_with(result, layout, serial) }

  part = layout.part(serial)
  tag = part.machine else return [serial]
  _ = layout.reach(serial)
  slots = layout.model(tag).slots[part.slot].needs + [part.slot]
  parts_in(layout, layout.fitted(tag), tag, slots)
}

// Whether its part is on the shelf, or needs nothing.
pub fn Probe.is_alone(self, layout: Layout) -> Bool {
  claim if probed_parts(layout, @part) returns parts { result == (parts.size == 1) }

  part = layout.parts.get(@part) else return false
  tag = part.machine else return true
  layout.machines[tag].slots[part.slot].needs.is_empty()
}

// `fitted` is passed in so that a run doesn't work it out again for each symptom.
fn parts_in(layout: Layout, fitted: Map<Size, Serial>, tag: Tag, slots: [Size]) -> List<Serial> {
  proved require layout.has_fitted(tag, fitted)
  claim if succeeds {
    every serial: Serial {
      result.has(serial)
        == (layout.parts.get(serial) is some(part) and part.machine == tag and slots.has(part.slot))
    }
  }

  slots.map(each => fitted.get(each) else fail Refusal.missing_parts(tag)).sorted()
}

// Two parts of one kind change places. One of them may be on the shelf.
fn exchange(edit layout: Layout, serial: Serial, other_serial: Serial) -> Int {
  claim if succeeds { result >= 0 }
  claim if succeeds {
    every any_serial: Serial {
      layout.parts.get(any_serial)
        == Job.swap(Swap { part: serial, other: other_serial }).leaves(old layout, any_serial)
    }
  }

  part = copy layout.part(serial)
  other = copy layout.part(other_serial)
  if serial == other_serial or part.model != other.model or part.slot != other.slot {
    fail Refusal.does_not_fit(other_serial)
  }

  if part.machine is none and other.machine is none { fail Refusal.on_shelf(serial) }
  var hours = 0
  if part.machine is not none { hours += layout.remove(serial) }
  if other.machine is not none { hours += layout.remove(other_serial) }
  if other.machine is some(tag) { hours += layout.fit(serial, tag) }
  if part.machine is some(tag) { hours += layout.fit(other_serial, tag) }
  hours
}

// Strips a machine to the shelf and scraps its frame. That takes half as long as removing each part
// with care.
fn tear_down(edit layout: Layout, tag: Tag) -> Int {
  claim if succeeds { result >= 0 }
  claim if succeeds {
    every serial: Serial {
      layout.parts.get(serial)
        == Job.tear_down(OneMachine { machine: tag }).leaves(old layout, serial)
    }
  }

  fitted = layout.fitted(tag)
  var hours = 0
  order = layout.model(tag).removal_order()
  for done, at in order {
    invariant hours >= 0
    invariant every serial: Serial { layout.parts.has(serial) == (old layout).parts.has(serial) }
    invariant every serial, was in (old layout).parts {
      layout.parts.get(serial)
        == if was.machine == tag and order[..done].has(was.slot) {
          Part { ..was, machine: none }
        } else {
          was
        }
    }

    if fitted.get(at) is some(serial) { hours += layout.remove(serial) }
  }

  layout.send_away(tag)
  hours.ceil_div(2)
}

// Whether `parts` has the part in each of a machine's slots, in order.
pub spec fn are_whole(parts: [(Serial, Name)], layout: Layout, tag: Tag) -> Bool {
  layout.machines.get(tag)?.slots.size == parts.size
    and every at, part in parts { layout.is_in_slot(part.0, tag, at) }
}

fn ship(edit layout: Layout, tag: Tag) -> Effect {
  claim if succeeds {
    result is :shipped(machine, _, parts) and machine == tag and are_whole(parts, old layout, tag)
  }

  claim if succeeds {
    every serial, part in (old layout).parts { result.takes_away(serial) == (part.machine == tag) }
  }

  claim if succeeds {
    every serial: Serial {
      layout.parts.get(serial) == Job.ship(OneMachine { machine: tag }).leaves(old layout, serial)
    }
  }

  model = layout.model(tag)
  fitted = layout.fitted(tag)
  var parts = List<(Serial, Name)>()
  for at, slot in model.slots {
    parts.push((fitted.get(at) else fail Refusal.missing_parts(tag), slot.name))
  }

  effect = Effect.shipped(tag, model.name, parts)
  layout.send_away(tag)
  effect
}
