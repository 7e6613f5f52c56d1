// A plain version of the game, for any models. It's written from README.md and NOTES.md, reads the
// lead technician's description as it stands, and calls nothing of the program's.
import ../evidence { Condition, Load }
import ../job { Job }
import ../model { Design }

pub type Place = inside(Int) | shelf | gone

pub data Piece { design: Design, slot: Int, condition: Condition, place: Place }

data Trial { load: Load, parts: List<Int>, passed: Bool }

// What a job showed, or shipped.
pub data Done {
  hours: Int,
  symptoms: List<Text>? = none,
  reading: (List<Int>, Bool)? = none,
  shipped: List<Int>? = none,
}

// `trials` has every test that was ever made, even of parts that have left.
pub type Plain {
  pub readonly pieces: Map<Int, Piece> = Map(),
  pub readonly rack: Map<Int, Design> = Map(),
  pub readonly last_symptoms: Map<Int, List<Text>> = Map(),
  donations: Int = 0,
  trials: List<Trial> = [],
  own_rack: Map<Int, Design> = Map(),
  own_places: Map<Int, Place> = Map(),
}

pub fn Plain.new() -> Plain { Plain {} }

// Whether one part needs another, or is under it, directly or through others.
fn leads(design: Design, from: Int, to: Int, is_need: Bool) -> Bool {
  part = design.parts[from]
  (if is_need { part.needs } else { part.under }).any(name => {
    next = design.parts.find_where(other => other.name == name) else panic("a name is known")
    next == to or leads(design, next, to, is_need)
  })
}

fn withstands(condition: Condition, load: Load) -> Bool {
  condition is :sound or (condition, load) == (:worn, :quick)
}

pub fn Plain.at(self, place: Place) -> List<Int> {
  @pieces.keys().filter(serial => @pieces[serial].place == place)
}

fn Plain.in_slot(self, tag: Int, slot: Int) -> Int? {
  @at(:inside(tag)).first_where(serial => @pieces[serial].slot == slot)
}

// The parts that would be in the way of this one, if it were in that place.
pub fn Plain.in_the_way(self, serial: Int, place: Place) -> List<Int> {
  if place is :shelf { return [] }
  piece = @pieces[serial]
  @at(place).filter(other => leads(piece.design, piece.slot, @pieces[other].slot, is_need: false))
}

fn Plain.reachable(self, serial: Int) -> Piece? {
  piece = try @pieces.get(serial)
  if piece.place is :gone or not @in_the_way(serial, piece.place).is_empty() { return none }
  piece
}

fn Plain.behind(self, tag: Int, slot: Int) -> List<Int>? {
  var found = List<Int>()
  for other in 0..@rack[tag].parts.size {
    if other == slot or leads(@rack[tag], slot, other, is_need: true) {
      found.push(try @in_slot(tag, other))
    }
  }

  found.sorted()
}

fn Plain.passes(edit self, load: Load, parts: List<Int>) -> Bool {
  passed = parts.all(serial => withstands(@pieces[serial].condition, load))
  @trials.push(Trial { load, parts, passed })
  passed
}

fn Plain.switch_on(edit self, tag: Int, load: Load) -> List<Text>? {
  design = copy try @rack.get(tag)
  for slot, part in design.parts {
    if not part.is_cover and @in_slot(tag, slot) is none { return none }
  }

  // A volunteer sees whether each symptom shows, and not which part showed it.
  var causes = Map<Text, List<Int>>()
  for slot, part in design.parts {
    if part.symptom is some(symptom) {
      causes.get_or_insert(symptom, []).append(try @behind(tag, slot))
    }
  }

  var symptoms = List<Text>()
  for symptom, parts in causes {
    if not @passes(load, parts) { symptoms.push(symptom) }
  }

  @last_symptoms[tag] = symptoms
  symptoms
}

// Returns false if the rack is full.
pub fn Plain.donate(edit self, design: Design, conditions: [Condition]) -> Bool {
  if @rack.size == 4 { return false }
  @donations += 1
  tag = @donations
  @rack[tag] = design
  for slot, condition in conditions {
    serial = @pieces.size + 1
    @pieces[serial] = Piece { design, slot, condition, place: :inside(tag) }
    if design.parts[slot].is_cover { _ = @passes(:soak, [serial]) }
  }

  _ = @passes(:quick, @at(:inside(tag)))
  @switch_on(tag, :quick) is not none
}

// During an attempt, a volunteer's own parts are as good as gone.
pub fn Plain.set_aside(edit self) {
  @own_rack = replace(edit @rack, Map())
  for serial in @pieces.keys() {
    @own_places[serial] = replace(edit @pieces[serial].place, :gone)
  }
}

pub fn Plain.bring_back(edit self) {
  @rack = @own_rack
  for serial in @pieces.keys() { @pieces[serial].place = @own_places.get(serial) else :gone }
}

fn Piece.hours(self) -> Int { @design.parts[@slot].hours }

fn test_hours(load: Load) -> Int {
  if load is :soak { 6 } else { 1 }
}

// Returns none, and changes nothing, if the job isn't allowed.
pub fn Plain.work(edit self, job: Job) -> Done? {
  match job {
    :run(run) => Done {
      hours: test_hours(run.load),
      symptoms: try @switch_on(run.machine, run.load),
    }
    :probe(probe) => {
      piece = try @reachable(probe.part)
      parts: List<Int> = if piece.place is :inside(tag) {
        try @behind(tag, piece.slot)
      } else {
        [probe.part]
      }

      Done { hours: test_hours(probe.load), reading: (parts, @passes(probe.load, parts)) }
    }
    :remove(remove) => {
      piece = try @reachable(remove.part)
      if piece.place is :shelf { return none }
      @pieces[remove.part].place = :shelf
      Done { hours: piece.hours() }
    }
    :fit(fit) => {
      piece = try @reachable(fit.part)
      if piece.place is not :shelf or @rack.get(fit.machine) != piece.design { return none }
      if @in_slot(fit.machine, piece.slot) is not none { return none }
      if not @in_the_way(fit.part, :inside(fit.machine)).is_empty() { return none }
      @pieces[fit.part].place = :inside(fit.machine)
      Done { hours: piece.hours() }
    }
    :swap(swap) => {
      (one, other) = (try @reachable(swap.part), try @reachable(swap.other))
      if (one.design, one.slot) != (other.design, other.slot) { return none }
      if one.place == other.place { return none }
      @pieces[swap.part].place = other.place
      @pieces[swap.other].place = one.place
      Done { hours: 2 * one.hours() * [one.place, other.place].count(place => place is :inside(_)) }
    }
    :tear_down(one) => {
      _ = try @rack.get(one.machine)
      Done {
        hours: (@take_off_rack(one.machine, :shelf).sum(serial => @pieces[serial].hours()) + 1) / 2,
      }
    }
    :bin(bin) => {
      if @pieces.get(bin.part)?.place != some(:shelf) { return none }
      @pieces[bin.part].place = :gone
      Done { hours: 0 }
    }
    :ship(one) => {
      if @rack.get(one.machine)?.parts.size != @at(:inside(one.machine)).size { return none }
      Done { hours: 1, shipped: @take_off_rack(one.machine, :gone) }
    }
  }
}

fn Plain.take_off_rack(edit self, tag: Int, parts_go: Place) -> List<Int> {
  parts = @at(:inside(tag))
  for serial in parts { @pieces[serial].place = parts_go }
  @rack.retain((other, _) => other != tag)
  parts
}

// Returns the conditions that the tests leave open for a part. To try one, it supposes that every
// other part is as bad as its own passes allow, since that explains the most failures.
pub fn Plain.could_be(self, serial: Int) -> List<Condition> {
  [Condition.dead, :worn, :sound].filter(condition => {
    @trials.all(
      trial => not trial.parts.has(serial)
        or trial.passed == trial.parts.all(each => {
          if each == serial {
            withstands(condition, trial.load)
          } else {
            @has_passed(each, trial.load)
          }
        })
    )
  })
}

// Returns the clues to show, oldest first. Each is a failed test with the parts that haven't passed
// such a test, if those are all still here. One that names a part that's known to fail it is only
// shown if it names no other.
pub fn Plain.clues(self) -> List<(Load, List<Int>)> {
  var found = List<(Load, List<Int>)>()
  for trial in @trials {
    blamed = trial.parts.filter(serial => not @has_passed(serial, trial.load))
    if not trial.passed and blamed.all(serial => @pieces[serial].place is not :gone) {
      found.push_unique((trial.load, Set.of(blamed).keys().sorted()))
    }
  }

  found.filter(((load, parts)) => {
    parts.size == 1
      or parts.all(serial => @could_be(serial).any(condition => withstands(condition, load)))
  })
}

fn Plain.has_passed(self, serial: Int, load: Load) -> Bool {
  @trials.any(
    trial => trial.passed and trial.parts.has(serial) and (trial.load is :soak or load is :quick)
  )
}
