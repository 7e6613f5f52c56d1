// A machine that has been sent to its new owner, and what became of it.
import json { Json }
import server/store
import ./evidence { Condition, Serial }
import ./layout { Tag }
import ./model { Name }

pub data ShippedPart { serial: Serial, name: Name, condition: Condition }
pub ShippedPart is Json

// `parts` and `due` would give the machine's fate away, so only `report` tells a volunteer of them.
pub type Shipment {
  pub readonly machine: Tag,
  model: Name,
  shipped_at: Moment,
  parts: List<ShippedPart>,
  due: Moment,
  is_settled: Bool = false,
  pub readonly exercise: Name? = none,
}
  // Once a machine has left, all that can happen is that its fate becomes known.
  claim every method {
    self == old self or self == Shipment { ..old self, is_settled: true }
  }

pub Shipment is store.Row

// How many bench hours a part lasts in use. A machine that outlasts the warranty has held up.
table hours_in_use(condition: Condition) -> Int {
  :dead  => 24
  :worn  => 72
  :sound => warranty_hours
}

const warranty_hours = 96

spec fn hours_until_known(parts: [ShippedPart]) -> Int {
  if parts.any(part => part.condition is :dead) { return 24 }
  if parts.any(part => part.condition is :worn) { 72 } else { 96 }
}

// Whether it left at this time, and its fate is due as long after that as its worst part lasts.
pub spec fn Shipment.is_timed_from(self, left_at: Moment, hour: Duration) -> Bool {
  not @is_settled and @shipped_at == left_at and @due == left_at + hour * hours_until_known(@parts)
}

pub fn Shipment.new(
  machine: Tag,
  model: Name,
  parts: List<ShippedPart>,
  shipped_at: Moment,
  hour: Duration,
  exercise: Name? = none,
) -> Shipment {
  claim result.machine == machine and result.parts == parts and not result.is_settled
  claim result.is_timed_from(shipped_at, hour)
  claim result.exercise == exercise

  var hours = warranty_hours
  for part in parts { hours = min(hours, hours_in_use(part.condition)) }

  Shipment { machine, model, shipped_at, parts, due: shipped_at + hour * hours, exercise }
}

pub spec fn Shipment.contents(self) -> [ShippedPart] { @parts }

pub spec fn Shipment.has_part(self, serial: Serial) -> Bool {
  any part in @parts { part.serial == serial }
}

// Returns when the machine's fate becomes known, or none if it already is.
pub fn Shipment.settles_at(self) -> Moment? {
  if @is_settled { none } else { @due }
}

pub fn Shipment.settle(edit self) { @is_settled = true }

pub fn Shipment.goes_on_from(self, earlier: Shipment) -> Bool {
  self == earlier or self == Shipment { ..earlier, is_settled: true }
}

// Whether this is the same as `other`, apart from when its fate will be known.
pub fn Shipment.is_same_at_any_pace(self, other: Shipment) -> Bool {
  self == Shipment { ..other, due: @due }
}

pub type Status = in_use | came_back | held_up

pub data Report {
  machine: Tag,
  model: Name,
  shipped_at: Moment,
  status: Status = :in_use,
  settled_at: Moment? = none,
  faults: List<ShippedPart> = [],
  exercise: Name? = none,
}

pub Report is Json

pub fn Shipment.report(self) -> Report {
  claim (result.status is :in_use) == not @is_settled
  claim (result.status is :came_back)
    == (@is_settled and any part in @parts { part.condition is not :sound })

  // Until then, nothing in the report depends on the parts.
  claim if not @is_settled {
    result
      == Report { machine: @machine, model: @model, shipped_at: @shipped_at, exercise: @exercise }
  }

  // Afterward it names each faulty part, and no other.
  claim if @is_settled {
    result.faults == @parts.filter(part => part.condition is not :sound)
  }

  report = Report { machine: @machine, model: @model, shipped_at: @shipped_at, exercise: @exercise }
  if not @is_settled { return report }
  faults = @parts.filter(part => part.condition is not :sound)
  status: Status = if faults.is_empty() { :held_up } else { :came_back }
  Report { ..report, status, settled_at: @due, faults }
}
