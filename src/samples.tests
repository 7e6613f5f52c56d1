// The models, the exercise and the jobs that the tests share.
import json
import ./evidence { Condition, Load, Serial }
import ./exercise { Exercise, Plan }
import ./job { Job }
import ./layout { Layout, Tag }
import ./model { Design, Model }

const kettle_bytes: [u8] = embed "../models/fog-kettle.json"

const loom_bytes: [u8] = embed "../models/echo-loom.json"

pub fn loom_design() -> Design { json.decode<Design>(loom_bytes) }

pub fn loom() -> Model { Model(loom_design()) }

pub fn kettle_json() -> Text { kettle_bytes.utf8_lossy() }

pub fn kettle_design() -> Design { json.decode<Design>(kettle_bytes) }

pub fn kettle() -> Model { Model(kettle_design()) }

pub fn kettles(count: Int) -> Layout {
  var layout = Layout()
  for _ in 0..count { _ = layout.receive(kettle()) }
  layout
}

const lamps_bytes: [u8] = embed "../exercises/lamps.json"

pub fn lamps_plan() -> Plan { json.decode<Plan>(lamps_bytes) }

pub fn lamps() -> Exercise { Exercise(lamps_plan(), [kettle()]) }

pub const noon = Moment.epoch() + 12h

// The serials of the first kettle in a workshop. Add `next_kettle` for each one after it.
pub const hood = 1
pub const drip_shield = 2
pub const spark_cell = 3
pub const mood_lamp = 4
pub const dew_pump = 5
pub const ember_coil = 6
pub const whistle = 7
pub const fog_spout = 8
pub const sigh_valve = 9
pub const next_kettle = 9

// Returns a kettle's conditions, given its faults by the serials above.
pub fn faults(dead: [Serial], worn: [Serial] = []) -> List<Condition> {
  List.filled_by(9, at => {
    if dead.has(at + 1) { Condition.dead } else if worn.has(at + 1) { :worn } else { :sound }
  })
}

pub fn run(machine: Tag, load: Load = :quick) -> Job { :run(job.Run { machine, load }) }
pub fn probe(part: Serial, load: Load = :quick) -> Job { :probe(job.Probe { part, load }) }
pub fn remove(part: Serial) -> Job { :remove(job.OnePart { part }) }
pub fn fit(part: Serial, machine: Tag) -> Job { :fit(job.Fitting { part, machine }) }
pub fn swap(part: Serial, other: Serial) -> Job { :swap(job.Swap { part, other }) }
pub fn tear_down(machine: Tag) -> Job { :tear_down(job.OneMachine { machine }) }
pub fn bin(part: Serial) -> Job { :bin(job.OnePart { part }) }
pub fn ship(machine: Tag) -> Job { :ship(job.OneMachine { machine }) }
