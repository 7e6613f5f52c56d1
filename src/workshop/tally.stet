// A volunteer's hours and outcomes, in all or in one attempt.
part of workshop

// How a volunteer has done so far. A machine that's still in use counts only as shipped.
pub data Tally {
  bench_hours: Int = 0,
  torn_down: Int = 0,
  shipped: Int = 0,
  came_back: Int = 0,
  held_up: Int = 0,
}

pub Tally is Json

pub fn Tally.add_job(edit self, entry: Entry) {
  @bench_hours += entry.hours
  if entry.job is :tear_down(_) { @torn_down += 1 }
  if entry.job is :ship(_) { @shipped += 1 }
}

pub fn Tally.add_fate(edit self, settled: Shipment) {
  if settled.report().status is :came_back { @came_back += 1 } else { @held_up += 1 }
}
