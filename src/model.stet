// A model of machine: which parts it has, what each one needs in order to work, and what covers it.
import json { Json }
import server/store

pub const max_parts = 40

const name_letters = ascii_set("abcdefghijklmnopqrstuvwxyz0123456789-")

pub type Name = Text
  where 1 <= it.size <= 40 and it.bytes.all(letter => name_letters.has(letter)),
    "must be 1 to 40 lower-case letters, digits or hyphens"

pub type Symptom = Text
  where not it.is_blank() and it.char_count() <= 200, "must have 1 to 200 characters"

// How long it takes to remove a part, or to fit it.
pub type Hours = Int where 1 <= it <= 100

// One part, as the lead technician describes it. A cover only gets in the way, and never fails.
pub data PartDesign {
  name: Name,
  is_cover: Bool = false,
  hours: Hours = 1,
  needs: List<Name> = [],
  under: List<Name> = [],
  symptom: Symptom? = none,
}

pub type PartDesigns = List<PartDesign> where 1 <= it.size <= max_parts, "must have 1 to 40 parts"

pub data Design { name: Name, parts: PartDesigns }
pub Design is Json

// The place for one part in a machine. `needs` and `under` are positions in the model's slots, and
// include the indirect ones, such as the cover over this slot's cover.
pub data Slot {
  name: Name,
  is_cover: Bool,
  hours: Hours,
  needs: List<Size>,
  under: List<Size>,
  symptom: Symptom?,
}

pub type Model { pub readonly name: Name, pub readonly slots: List<Slot> }
pub Model is store.Row

pub table Flaw  | message: Literal {
  repeated_name | "has the same name as an earlier part"
  unknown_name  | "names a part that the model doesn't have"
  needs_itself  | "needs itself, directly or through other parts"
  under_itself  | "is under itself, directly or through other parts"
  working_cover | "is a cover, so it can't need a part, be needed or have a symptom"
}

pub type BadDesign = in_part(at: Size, flaw: Flaw) | no_symptom

// The two ways in which one part can name another.
pub type Link = needs | under

// Whether the lead technician wrote that the part at `from` needs, or is under, the one at `to`.
pub spec fn Design.says(self, from: Int, link: Link, to: Int) -> Bool {
  @parts.get(from) is some(part)
    and @parts.get(to) is some(other)
    and if link is :needs { part.needs.has(other.name) } else { part.under.has(other.name) }
}

// Whether `list` has each part that the one at `start` names, each that those name, and so on.
pub spec fn Design.stays_within(self, start: Int, link: Link, list: [Size]) -> Bool {
  every from in 0..@parts.size {
    every to in 0..@parts.size {
      if (from == start or list.has(from)) and @says(from, link, to) { list.has(to) }
    }
  }
}

// Whether `list` has those parts and no others.
pub spec fn Design.leads_to_just(self, start: Int, link: Link, list: [Size]) -> Bool {
  @stays_within(start, link, list) and every other: List<Size> {
    if @stays_within(start, link, other) {
      every at in list { other.has(at) }
    }
  }
}

pub fn Model.new(design: Design) -> Model {
  // Each part that was described has a slot, in the same order.
  claim if succeeds {
    result.name == design.name
      and result.slots.size == design.parts.size
      and every at, slot in result.slots {
        design.parts.get(at) is some(part)
          and (slot.name, slot.is_cover, slot.hours, slot.symptom)
            == (part.name, part.is_cover, part.hours, part.symptom)
      }
  }

  // A slot lists every cover and every need that was described, however indirect, and no other.
  claim if succeeds {
    every at, slot in result.slots { design.leads_to_just(at, :under, slot.under) }
  }

  claim if succeeds {
    every at, slot in result.slots { design.leads_to_just(at, :needs, slot.needs) }
  }

  var needs = List<List<Size>>(), under = List<List<Size>>()
  for at, part in design.parts {
    invariant needs.size == at and under.size == at
    invariant every i in 0..at { design.position(design.parts[i].name) == i }
    invariant every i in 0..at { design.are_positions(under[i], design.parts[i].under) }
    invariant every i in 0..at { design.are_positions(needs[i], design.parts[i].needs) }

    if design.position(part.name) != at { fail BadDesign.in_part(at, :repeated_name) }
    needs.push(design.positions(part.needs) else fail BadDesign.in_part(at, :unknown_name))
    under.push(design.positions(part.under) else fail BadDesign.in_part(at, :unknown_name))
  }

  prove every i in 0..design.parts.size {
    every j: Size { under[i].has(j) == design.says(i, :under, j) }
  }

  prove every i in 0..design.parts.size {
    every j: Size { needs[i].has(j) == design.says(i, :needs, j) }
  }

  var slots = List<Slot>()
  for at, part in design.parts {
    invariant slots.size == at
    invariant every i, slot in slots { design.leads_to_just(i, :under, slot.under) }
    invariant every i, slot in slots { design.leads_to_just(i, :needs, slot.needs) }

    PartDesign { name, is_cover, hours, symptom, .. } = part
    slot = Slot {
      name,
      is_cover,
      hours,
      needs: follow(needs, at),
      under: follow(under, at),
      symptom,
    }

    if slot.needs.has(at) { fail BadDesign.in_part(at, :needs_itself) }
    if slot.under.has(at) { fail BadDesign.in_part(at, :under_itself) }
    does_work = symptom is not none or not slot.needs.is_empty() or needs.any(list => list.has(at))
    if is_cover and does_work { fail BadDesign.in_part(at, :working_cover) }
    slots.push(slot)
  }

  if slots.all(slot => slot.symptom is none) { fail BadDesign.no_symptom }
  Model { name: design.name, slots }
}

fn Design.position(self, name: Str) -> Size? { @parts.find_where(part => part.name == name) }

spec fn Design.are_positions(self, list: [Size], names: [Name]) -> Bool {
  (every name in names { @position(name) is some(at) and list.has(at) })
    and every at in list { @parts.get(at) is some(part) and names.has(part.name) }
}

// Returns none if one of the names is unknown.
fn Design.positions(self, names: [Name]) -> List<Size>? {
  claim if result is some(list) { @are_positions(list, names) }

  var found = List<Size>()
  for name in names { found.push_unique(try @position(name)) }
  found
}

spec fn has_all_linked(list: [Size], links: [List<Size>], start: Size) -> Bool {
  every from, targets in links {
    if from == start or list.has(from) {
      every next in targets { list.has(next) }
    }
  }
}

// Returns everything that can be reached from `start` by one link or more.
fn follow(links: [List<Size>], start: Size) -> List<Size> {
  claim every next in links[start] { result.has(next) }
  claim every from in result {
    every next in links[from] { result.has(next) }
  }

  // It's the least list that has them.
  claim every list: List<Size> {
    if has_all_linked(list, links, start) {
      every at in result { list.has(at) }
    }
  }

  var found = copy links[start], done = 0
  while done < found.size {
    from = found[done]
    for next in links[from] { found.push_unique(next) }
    done += 1
  }

  found
}

// A donation always has a dead part, so a model with one working part never yields a good one.
pub fn Model.is_mendable(self) -> Bool { @slots.count(slot => not slot.is_cover) >= 2 }

// Returns each symptom once, however many parts have it.
pub fn Model.symptoms(self) -> List<Symptom> {
  claim every symptom: Symptom {
    result.has(symptom) == @slots.any(slot => slot.symptom == symptom)
  }

  claim every j in 0..result.size {
    every i in 0..j { result[i] != result[j] }
  }

  var found = List<Symptom>()
  for slot in @slots {
    if slot.symptom is some(symptom) { found.push_unique(symptom) }
  }

  found
}

// Returns the slots that have this symptom, and those that they need.
pub fn Model.causes(self, symptom: Symptom) -> List<Size> {
  claim every cause: Size {
    result.has(cause) == any at, slot in @slots {
      slot.symptom == symptom and (cause == at or slot.needs.has(cause))
    }
  }

  var found = Set<Size>()
  for at, slot in @slots {
    if slot.symptom == symptom {
      found.add(at)
      found.extend(slot.needs)
    }
  }

  found.keys()
}

// Returns every slot, in an order that takes each cover off before whatever is under it. A part is
// under all that its covers are under, so it has more covers than any of them.
pub fn Model.removal_order(self) -> List<Size> {
  claim every at in 0..@slots.size { result.has(at) }

  order: List<Size> = List.filled_by(@slots.size, at => at)
  order.sorted_by(at => @slots[at].under.size)
}

// Returns the model with all of its indirect links written out, and covers in the order that they
// come off.
pub fn Model.design(self) -> Design {
  order = @removal_order()
  parts = @slots.map(slot => PartDesign {
    name: slot.name,
    is_cover: slot.is_cover,
    hours: slot.hours,
    needs: slot.needs.map(at => @slots[at].name),
    under: order.filter(at => slot.under.has(at)).map(at => @slots[at].name),
    symptom: slot.symptom,
  })

  Design { name: @name, parts }
}
