// A model of machine: which parts it has, what each one needs in order to work, and what covers it.
import json { Json }
import server/store

pub const max_parts = 40

const name_letters = ascii_set("abcdefghijklmnopqrstuvwxyz0123456789-")

pub type Name = Text
  where 1 <= it.size <= 40 and it.bytes.all(letter => name_letters.has(letter)),
    "must be 1 to 40 lower-case letters, digits or hyphens"

pub type Symptom = Text
  where not it.is_blank() and it.char_count() <= 200, "must have 1 to 200 characters"

// How long it takes to remove a part, or to fit it.
pub type Hours = Int where 1 <= it <= 100

// One part, as the lead technician describes it. A cover only gets in the way, and never fails.
pub data PartDesign {
  name: Name,
  is_cover: Bool = false,
  hours: Hours = 1,
  needs: List<Name> = [],
  under: List<Name> = [],
  symptom: Symptom? = none,
}

pub type PartDesigns = List<PartDesign> where 1 <= it.size <= max_parts, "must have 1 to 40 parts"

pub data Design { name: Name, parts: PartDesigns }
pub Design is Json

// The place for one part in a machine. `needs` and `under` are positions in the model's slots, and
// include the indirect ones, such as the cover over this slot's cover.
pub data Slot {
  name: Name,
  is_cover: Bool,
  hours: Hours,
  needs: List<Size>,
  under: List<Size>,
  symptom: Symptom?,
}

pub type Model { pub readonly name: Name, pub readonly slots: List<Slot> }
pub Model is store.Row

pub table Flaw  | message: Literal {
  repeated_name | "has the same name as an earlier part"
  unknown_name  | "names a part that the model doesn't have"
  needs_itself  | "needs itself, directly or through other parts"
  under_itself  | "is under itself, directly or through other parts"
  working_cover | "is a cover, so it can't need a part, be needed or have a symptom"
}

pub type BadDesign = in_part(at: Size, flaw: Flaw) | no_symptom

pub fn Model.new(design: Design) -> Model {
  var needs = List<List<Size>>(), under = List<List<Size>>()
  for at, part in design.parts {
    if design.position(part.name) != at { fail BadDesign.in_part(at, :repeated_name) }
    needs.push(design.positions(part.needs) else fail BadDesign.in_part(at, :unknown_name))
    under.push(design.positions(part.under) else fail BadDesign.in_part(at, :unknown_name))
  }

  var slots = List<Slot>()
  for at, part in design.parts {
    PartDesign { name, is_cover, hours, symptom, .. } = part
    slot = Slot {
      name,
      is_cover,
      hours,
      needs: follow(needs, at),
      under: follow(under, at),
      symptom,
    }

    if slot.needs.has(at) { fail BadDesign.in_part(at, :needs_itself) }
    if slot.under.has(at) { fail BadDesign.in_part(at, :under_itself) }
    does_work = symptom is not none or not slot.needs.is_empty() or needs.any(list => list.has(at))
    if is_cover and does_work { fail BadDesign.in_part(at, :working_cover) }
    slots.push(slot)
  }

  if slots.all(slot => slot.symptom is none) { fail BadDesign.no_symptom }
  Model { name: design.name, slots }
}

fn Design.position(self, name: Str) -> Size? { @parts.find_where(part => part.name == name) }

// Returns none if one of the names is unknown.
fn Design.positions(self, names: [Name]) -> List<Size>? {
  var found = List<Size>()
  for name in names { found.push_unique(try @position(name)) }
  found
}

// Returns everything that can be reached from `start` by one link or more.
fn follow(links: [List<Size>], start: Size) -> List<Size> {
  claim every next in links[start] { result.has(next) }
  claim every from in result {
    every next in links[from] { result.has(next) }
  }

  var found = copy links[start], done = 0
  while done < found.size {
    from = found[done]
    for next in links[from] { found.push_unique(next) }
    done += 1
  }

  found
}

// Returns every slot, in an order that takes each cover off before whatever is under it. A part is
// under all that its covers are under, so it has more covers than any of them.
pub fn Model.removal_order(self) -> List<Size> {
  order: List<Size> = List.filled_by(@slots.size, at => at)
  order.sorted_by(at => @slots[at].under.size)
}

// Returns the model with all of its indirect links written out, and covers in the order that they
// come off.
pub fn Model.design(self) -> Design {
  order = @removal_order()
  parts = @slots.map(slot => PartDesign {
    name: slot.name,
    is_cover: slot.is_cover,
    hours: slot.hours,
    needs: slot.needs.map(at => @slots[at].name),
    under: order.filter(at => slot.under.has(at)).map(at => @slots[at].name),
    symptom: slot.symptom,
  })

  Design { name: @name, parts }
}
