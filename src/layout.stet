// Where every part in a workshop is. All of this is in plain sight, so a queue of jobs can be tried
// on a copy without giving anything away.
import server/store
import ./evidence { Serial }
import ./model { Design, Model, Name, Slot, Symptom }

// The rack is small, so that some machines have to be given up for parts.
pub const rack_size = 4
pub const max_parts_in_workshop = 500

// The number on a machine's tag. A workshop never uses one twice.
pub type Tag = Int

// A part fits its own slot in any machine of its model. `machine` is its one place, which is the
// shelf if that's none.
pub data Part { model: Name, slot: Size, name: Name, machine: Tag? }

pub type Layout {
  pub readonly machines: Map<Tag, Model> = Map(),
  pub readonly parts: Map<Serial, Part> = Map(),
  pub readonly last_tag: Tag = 0,
  pub readonly last_serial: Serial = 0,
}
  claim every serial, _ in @parts { serial <= @last_serial }
  claim every tag, _ in @machines { tag <= @last_tag }

  // A part is on the shelf, or in a machine that's on the rack.
  claim every _, part in @parts {
    if part.machine is some(tag) { @machines.has(tag) }
  }

  // A part in a machine is in one of its slots, and was made for that model.
  claim every _, part in @parts {
    if part.machine is some(tag) and @machines.get(tag) is some(model) {
      part.slot < model.slots.size and part.model == model.name
    }
  }

  // No slot holds two parts.
  // allow(slow-guard): a workshop has at most 500 parts.
  claim every serial, part in @parts {
    every other_serial, other in @parts {
      serial == other_serial
        or part.machine is none
        or part.machine != other.machine
        or part.slot != other.slot
    }
  }

  // A part moves only if nothing covers it, either where it was or where it goes.
  claim every method {
    every serial, was in old @parts {
      if @parts.get(serial) is some(now) and now != was {
        (old self).is_exposed(was) and (old self).is_exposed(now)
      }
    }
  }

  // A machine is of one model for as long as it's on the rack, and never returns once it has left.
  claim every method {
    @last_tag >= old @last_tag
      and every tag, model in @machines { (old @machines).get(tag) == model or tag > old @last_tag }
  }

  // A part that has left the workshop never turns up in it again.
  claim every method {
    @last_serial >= old @last_serial
      and every serial, _ in @parts { (old @parts).has(serial) or serial > old @last_serial }
  }

pub Layout is store.Row

pub type Refusal =
  | no_such_machine(Tag)
  | no_such_part(Serial)
  | covered_by(Serial)
  | on_shelf(Serial)
  | in_machine(Serial)
  | does_not_fit(Serial)
  | slot_taken(Serial)
  | missing_parts(Tag)
  | rack_full
  | shelf_full
  | not_in_lot

pub fn Layout.new() -> Layout { Layout {} }

pub fn Layout.model(self, tag: Tag) -> read Model {
  @machines.get(tag) else fail Refusal.no_such_machine(tag)
}

pub fn Layout.part(self, serial: Serial) -> read Part {
  @parts.get(serial) else fail Refusal.no_such_part(serial)
}

pub spec fn Layout.is_in_slot(self, serial: Serial, tag: Tag, at: Int) -> Bool {
  @parts.get(serial) is some(part) and part.machine == tag and part.slot == at
}

// Whether `fitted` has each of a machine's parts under its slot, and nothing else.
pub spec fn Layout.has_fitted(self, tag: Tag, fitted: Map<Size, Serial>) -> Bool {
  (every at, serial in fitted { @is_in_slot(serial, tag, at) }) and every serial, part in @parts {
    if part.machine == tag { fitted.get(part.slot) == serial }
  }
}

// Returns the part in each of a machine's slots that has one.
pub fn Layout.fitted(self, tag: Tag) -> Map<Size, Serial> {
  claim @has_fitted(tag, result)

  var found = Map<Size, Serial>()
  for serial, part in @parts {
    if part.machine == tag { found[part.slot] = serial }
  }

  found
}

// Whether a part is in this machine, and either has this symptom or is needed by one that does.
pub spec fn Layout.can_cause(self, serial: Serial, tag: Tag, symptom: Symptom) -> Bool {
  @machines.get(tag) is some(model)
    and @parts.get(serial) is some(part)
    and part.machine == tag
    and any at, slot in model.slots {
      slot.symptom == symptom and (part.slot == at or slot.needs.has(part.slot))
    }
}

// Whether all that belongs over a slot has been removed.
pub spec fn Layout.is_uncovered(self, tag: Tag, at: Size) -> Bool {
  @machines.get(tag) is some(model) and at < model.slots.size and every _, other in @parts {
    other.machine != tag or not model.slots[at].under.has(other.slot)
  }
}

pub spec fn Layout.is_exposed(self, part: Part) -> Bool {
  if part.machine is some(tag) { @is_uncovered(tag, part.slot) }
}

// Rule 4 in the lead technician's terms. If they put the first slot in `chain` under the second,
// that under the third and so on, the first can't be reached while any of the others has its part.
pub proof fn described_covers_are_in_the_way(
  design: Design,
  layout: Layout,
  tag: Tag,
  chain: [Size],
) {
  require every i in 1..chain.size { design.says(chain[i - 1], :under, chain[i]) }
  require chain.size > 0 and layout.is_uncovered(tag, chain[0])

  claim if Model(design) returns model and layout.machines.get(tag) == model {
    every _, part in layout.parts {
      every i in 1..chain.size { part.machine != tag or part.slot != chain[i] }
    }
  }

  if Model(design) returns model and layout.machines.get(tag) == model {
    chain_stays_within(design, chain, model.slots[chain[0]].under, chain.size)
  }
}

proof fn chain_stays_within(design: Design, chain: [Size], list: [Size], end: Int) {
  require every i in 1..chain.size { design.says(chain[i - 1], :under, chain[i]) }
  require 0 < end <= chain.size and design.stays_within(chain[0], :under, list)

  claim every i in 1..end { list.has(chain[i]) }

  if end > 1 { chain_stays_within(design, chain, list, end - 1) }
}

// Returns a slot of a machine, or fails if anything covers it.
fn Layout.reach_slot(self, tag: Tag, at: Size) -> read Slot {
  claim succeeds == @is_uncovered(tag, at)

  slot = @model(tag).slots[at]
  for serial, other in @parts {
    if other.machine == tag and slot.under.has(other.slot) { fail Refusal.covered_by(serial) }
  }

  slot
}

// Returns the slot that a part is in, or fails unless it's in one that can be reached.
pub fn Layout.reach(self, serial: Serial) -> read Slot {
  claim succeeds
    == (@parts.get(serial) is some(part) and part.machine is not none and @is_exposed(part))

  part = @part(serial)
  @reach_slot(part.machine else fail Refusal.on_shelf(serial), part.slot)
}

// Carries on from the numbers that another layout has used.
pub fn Layout.skip_numbers_of(edit self, other: Layout) {
  @last_tag = max(@last_tag, other.last_tag)
  @last_serial = max(@last_serial, other.last_serial)
}

pub fn Layout.check_room_for(self, model: Model) {
  if @machines.size >= rack_size { fail Refusal.rack_full }
  if @parts.size + model.slots.size > max_parts_in_workshop { fail Refusal.shelf_full }
}

// Puts a whole machine on the rack.
pub fn Layout.receive(edit self, model: Model) -> Tag {
  claim if succeeds {
    @machines.get(result) == model and not (old @machines).has(result)
  }

  @check_room_for(model)
  @last_tag += 1
  @machines[@last_tag] = model
  for at, slot in model.slots {
    invariant every _, part in @parts {
      if part.machine == @last_tag { part.slot < at }
    }

    @last_serial += 1
    @parts[@last_serial] = Part { model: model.name, slot: at, name: slot.name, machine: @last_tag }
  }

  @last_tag
}

spec fn Layout.has_moved_only(self, earlier: Layout, serial: Serial, to: Tag?) -> Bool {
  earlier.parts.get(serial) is some(was)
    and @parts.get(serial) == Part { ..was, machine: to }
    and every other: Serial {
      other == serial or @parts.get(other) == earlier.parts.get(other)
    }
}

// Moves a part to the shelf, and returns the hours that it takes.
pub fn Layout.remove(edit self, serial: Serial) -> Int {
  claim if succeeds { @has_moved_only(old self, serial, to: none) }
  claim identical(@machines, old @machines)

  hours = @reach(serial).hours
  @parts[serial] = Part { ..@part(serial), machine: none }
  hours
}

// Moves a part from the shelf into a machine, and returns the hours that it takes.
pub fn Layout.fit(edit self, serial: Serial, tag: Tag) -> Int {
  claim if succeeds { @has_moved_only(old self, serial, to: tag) }
  claim identical(@machines, old @machines)

  part = @part(serial)
  if part.machine is not none { fail Refusal.in_machine(serial) }
  if @model(tag).name != part.model { fail Refusal.does_not_fit(serial) }
  hours = @reach_slot(tag, part.slot).hours
  for other_serial, other in @parts {
    if other.machine == tag and other.slot == part.slot { fail Refusal.slot_taken(other_serial) }
  }

  @parts[serial] = Part { ..part, machine: tag }
  hours
}

// Throws away a part from the shelf.
pub fn Layout.bin(edit self, serial: Serial) {
  claim succeeds == ((old @parts).get(serial) is some(part) and part.machine is none)
  claim if succeeds {
    every other: Serial {
      @parts.get(other) == if other == serial { none } else { (old @parts).get(other) }
    }
  }

  if @part(serial).machine is not none { fail Refusal.in_machine(serial) }
  @parts.retain((other, _) => other != serial)
}

// Takes a machine off the rack, with whatever is still in it.
pub fn Layout.send_away(edit self, tag: Tag) {
  claim not @machines.has(tag)
  claim every serial, part in old @parts { @parts.has(serial) == (part.machine != tag) }
  claim every serial, part in @parts { (old @parts).get(serial) == part }

  @parts.retain((_, part) => part.machine != tag)
  @machines.retain((other, _) => other != tag)
}
