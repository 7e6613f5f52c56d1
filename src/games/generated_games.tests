// Generated models, and generated things for a volunteer to try with them.
import random { Rng }
import ../evidence { Condition, Load }
import ../exercise { Fault, Plan, PlannedMachine }
import ../job { Job }
import ../model { Design, PartDesign }
import ./plain_game { Place, Plain }
import ../samples { bin, fit, probe, remove, run, ship, swap, tear_down }

fn pick<T: Copy + Owned>(edit rng: Rng, choices: [T]) -> T { choices[rng.below(choices.size)] }

// Returns a valid design of 1 to 8 parts. Needs and covers each follow an order of their own, so
// there are no loops, and a part may name a later one or cover what it needs.
pub fn draw_design(edit rng: Rng, name: Str) -> Design {
  size = 1 + rng.below(8)
  var parts = List.filled_by(size, at => PartDesign {
    name: "p{at}",
    is_cover: at > 0 and rng.below(4) == 0,
    hours: 1 + rng.below(3),
  })

  var need_order = List.filled_by(size, at => at), cover_order = List.filled_by(size, at => at)
  rng.shuffle(edit need_order)
  rng.shuffle(edit cover_order)
  for at in 0..size {
    for other in 0..size {
      both_work = not parts[at].is_cover and not parts[other].is_cover
      if both_work and need_order[other] < need_order[at] and rng.below(3) == 0 {
        parts[at].needs.push("p{other}")
      }

      if cover_order[other] < cover_order[at] and rng.below(3) == 0 {
        parts[at].under.push("p{other}")
      }
    }

    if not parts[at].is_cover and (at == 0 or rng.below(2) == 0) {
      parts[at].symptom = "Fault {rng.below(6)}."
    }
  }

  rng.shuffle(edit parts)
  Design { name, parts }
}

// Some of these have no dead part, unlike a real donation, so that some machines hold up.
pub fn draw_conditions(edit rng: Rng, design: Design) -> List<Condition> {
  design.parts.map(part => {
    if part.is_cover {
      :sound
    } else {
      pick(edit rng, [Condition.dead, :worn, :sound, :sound, :sound, :sound])
    }
  })
}

pub fn draw_plan(edit rng: Rng, name: Str, catalog: [Design]) -> Plan {
  lot = List.filled_by(1 + rng.below(7), _ => {
    design = pick(edit rng, catalog)
    var working = design.parts.filter(part => not part.is_cover)
    rng.shuffle(edit working)
    var faults: List<Fault> = [Fault { part: working[0].name, condition: :dead }]
    for part in working[1..] {
      if rng.below(6) == 0 {
        faults.insert(0, Fault {
          part: part.name,
          condition: pick(edit rng, [Condition.dead, :worn]),
        })
      }
    }

    PlannedMachine { model: design.name, faults }
  })

  Plan { name, hours: 1 + rng.below(40), lot }
}

// Returns a few jobs, which may not be allowed. A job drawn blindly would seldom reach an inner
// part, so most come after the jobs that uncover it.
pub fn draw_jobs(edit rng: Rng, plain: Plain) -> List<Job> {
  here = plain.pieces.keys().filter(serial => plain.pieces[serial].place is not :gone)
  if here.is_empty() or plain.rack.is_empty() or rng.below(8) == 0 {
    (part, other) = (rng.below(plain.pieces.size + 2), rng.below(plain.pieces.size + 2))
    return [draw_job(edit rng, part, other, machine: rng.below(8))]
  }

  part = pick(edit rng, here)
  piece = plain.pieces[part]
  other = pick(edit rng, here.filter(serial => plain.pieces[serial].slot == piece.slot))
  machine = pick(edit rng, plain.rack.keys())
  job = draw_job(edit rng, part, other, machine)
  if rng.below(4) == 0 { return [job] }
  places: List<Place> = match job {
    :probe(_) | :remove(_) | :bin(_) => [piece.place]
    :swap(_) => [piece.place, plain.pieces[other].place]
    :fit(_) if plain.rack[machine] == piece.design => [:inside(machine)]
    else => []
  }

  var jobs = List<Job>(), refits = List<Job>()
  for place in places {
    :inside(tag) = place else continue
    if plain.rack[tag] != piece.design { continue }
    covers = plain.in_the_way(part, place)
    for cover in covers.sorted_by(serial => plain.in_the_way(serial, place).size) {
      jobs.push(remove(cover))
      refits.insert(0, fit(cover, tag))
    }
  }

  if job is :bin(_) and piece.place is :inside(_) { jobs.push(remove(part)) }
  jobs.push(job)
  if rng.below(3) > 0 { jobs.append(refits) }
  jobs
}

fn draw_job(edit rng: Rng, part: Int, other: Int, machine: Int) -> Job {
  load = pick(edit rng, [Load.quick, :soak])
  match rng.below(14) {
    0 | 1 => run(machine, load)
    2..=4 => probe(part, load)
    5 => remove(part)
    6 | 7 => fit(part, machine)
    8..=10 => swap(part, other)
    11 => tear_down(machine)
    12 => bin(part)
    else => ship(machine)
  }
}
