// What a volunteer's tests have shown, and which conditions are still consistent with it. Nothing
// here can see a part's real condition.
//
// A test puts a load on some parts, and passes only if every one of them withstands it. Any number
// of parts may be faulty, so a pass clears them all, and a failure says that one or more is faulty.
import server/store

// The number that's stamped on a part. A workshop never uses one twice.
pub type Serial = Int

// From worst to best.
pub table Condition | strength: Int {
  dead              | 0
  worn              | 1
  sound             | 2
}

// A worn part gets through a quick test, and only fails a soak.
pub table Load | weakest_to_pass: Condition {
  quick        | :worn
  soak         | :sound
}

pub fn Condition.withstands(self, load: Load) -> Bool {
  claim result == (self is :sound or (self is :worn and load is :quick))

  @strength >= load.weakest_to_pass.strength
}

// At least one of these parts fails under this load.
pub data Clue { load: Load, parts: List<Serial> }

// The most clues that are kept without being shown.
pub const max_unseen = 100

// `at_worst` has the parts that have passed a test. Any other might be dead.
pub type Evidence {
  at_worst: Map<Serial, Condition> = Map(),
  pub readonly clues: Set<Clue> = Set(),
}
  // A clue doesn't name a part that has been cleared of it.
  claim every clue in @clues {
    every serial in clue.parts { not condition_in(@at_worst, serial).withstands(clue.load) }
  }

pub Evidence is store.Row

pub fn Evidence.new() -> Evidence {
  claim every conditions: Conditions { result.allows(conditions) }

  Evidence {}
}

// One way that all of the parts might be. A part that isn't listed counts as dead.
pub type Conditions = Map<Serial, Condition>

pub fn condition_in(conditions: Conditions, serial: Serial) -> Condition {
  conditions.get(serial) else :dead
}

// Whether a test of these parts would pass, if they were in these conditions.
pub spec fn would_pass(conditions: Conditions, load: Load, parts: [Serial]) -> Bool {
  every serial in parts { condition_in(conditions, serial).withstands(load) }
}

// Whether these conditions are consistent with the evidence.
pub spec fn Evidence.allows(self, conditions: Conditions) -> Bool {
  (every serial, worst in @at_worst { condition_in(conditions, serial).strength >= worst.strength })
    and every clue in @clues { not would_pass(conditions, clue.load, clue.parts) }
}

pub spec fn Evidence.implicates(self, serial: Serial) -> Bool {
  any clue in @clues { clue.parts.has(serial) }
}

// Whether another clue names one of this one's parts alone, under a load that's no harder.
pub spec fn Evidence.explains(self, clue: Clue) -> Bool {
  any serial in clue.parts {
    any known in @clues {
      known != clue and known.parts == [serial] and (known.load is :quick or clue.load is :soak)
    }
  }
}

pub fn Evidence.record(edit self, load: Load, parts: [Serial], passed: Bool) {
  // A result rules out the conditions that would have given the other result, and no others.
  claim every conditions: Conditions {
    @allows(conditions)
      == ((old self).allows(conditions) and would_pass(conditions, load, parts) == passed)
  }

  claim every serial: Serial {
    if @implicates(serial) { (old self).implicates(serial) or parts.has(serial) }
  }

  if passed {
    for serial in parts { @clear(serial, load) }
  } else {
    @clues.add(narrowed(@at_worst, load, parts))
  }
}

fn Evidence.clear(edit self, serial: Serial, load: Load) {
  claim every conditions: Conditions {
    @allows(conditions)
      == ((old self).allows(conditions) and condition_in(conditions, serial).withstands(load))
  }

  claim every other: Serial {
    if @implicates(other) { (old self).implicates(other) }
  }

  if condition_in(@at_worst, serial).withstands(load) { return }
  @at_worst[serial] = load.weakest_to_pass
  @clues = Set.of(@clues.keys().map(clue => narrowed(@at_worst, clue.load, clue.parts)))
}

// Returns the clue for a failed test, without the parts that can't be to blame.
fn narrowed(at_worst: Conditions, load: Load, parts: [Serial]) -> Clue {
  Clue { load, parts: parts.filter(serial => not condition_in(at_worst, serial).withstands(load)) }
}

// Drops a part that has left the workshop. It can never be cleared now, so a clue that it might
// explain will never prove anything of another part.
pub fn Evidence.forget(edit self, serial: Serial) {
  claim every conditions: Conditions {
    if (old self).allows(conditions) { @allows(conditions) }
  }

  // What's known of the other parts stays as it was.
  claim every other: Serial {
    every condition: Condition {
      other == serial or @could_be(other, condition) == (old self).could_be(other, condition)
    }
  }

  @clues.retain(clue => not clue.parts.has(serial))
  _ = @at_worst.swap_remove(serial)
}

pub fn Evidence.could_be(self, serial: Serial, condition: Condition) -> Bool {
  // Nothing that's consistent with the evidence is ruled out.
  claim every conditions: Conditions {
    if @allows(conditions) and condition_in(conditions, serial) == condition { result }
  }

  condition.strength >= condition_in(@at_worst, serial).strength and @clues.all(clue => {
    not condition.withstands(clue.load) or clue.parts.any(other => other != serial)
  })
}

// Whatever `could_be` says is possible really is. It's consistent with the evidence for the part to
// be in that condition, while every other part is at its worst.
pub fn could_be_is_exact(
  evidence: Evidence,
  real: Conditions,
  serial: Serial,
  condition: Condition,
) -> ProofOnly<Bool> {
  claim result

  var example = copy evidence.at_worst
  example[serial] = condition
  proof_only(
    if evidence.allows(real) and evidence.could_be(serial, condition) { evidence.allows(example) }
  )
}

// Returns the conditions that a part could be in, from worst to best.
pub fn Evidence.possible(self, serial: Serial) -> List<Condition> {
  claim every condition: Condition { result.has(condition) == @could_be(serial, condition) }

  Condition.all.filter(condition => @could_be(serial, condition))
}

// Whether this has all that `other` does, and otherwise speaks only of serials after `last`.
pub fn Evidence.agrees_up_to(self, other: Evidence, last: Serial) -> Bool {
  (every serial, worst in other.at_worst { @at_worst.get(serial) == worst })
    and (every serial, _ in @at_worst { serial > last or other.at_worst.has(serial) })
    and @clues.has_all(other.clues)
    and @clues.all(clue => other.clues.has(clue) or clue.parts.all(serial => serial > last))
}

// Returns the clues that still point somewhere. A failure that's explained by a part that's known
// to be faulty says nothing against the other parts in that test.
pub fn Evidence.telling_clues(self) -> List<Clue> {
  claim every clue: Clue { result.has(clue) == (@clues.has(clue) and @is_telling(clue)) }

  @clues.keys().filter(clue => @is_telling(clue))
}

fn Evidence.is_telling(self, clue: Clue) -> Bool { clue.parts.size == 1 or not @is_explained(clue) }

pub fn Evidence.count_unexplained(self) -> Int {
  claim result == @clues.keys().count(clue => not @explains(clue))

  @clues.keys().count(clue => not @is_explained(clue))
}

fn Evidence.is_explained(self, clue: Clue) -> Bool {
  claim result == @explains(clue)

  if clue.parts is [serial] {
    return clue.load is :soak and @is_known_to_fail(serial, :quick)
  }

  clue.parts.any(serial => @is_known_to_fail(serial, clue.load))
}

fn Evidence.is_known_to_fail(self, serial: Serial, load: Load) -> Bool {
  @clues.has(Clue { load, parts: [serial] }) or @clues.has(Clue { load: :quick, parts: [serial] })
}

// Drops the explained failures, but for a few that may yet be shown.
pub fn Evidence.drop_spent_clues(edit self) {
  claim every conditions: Conditions { @allows(conditions) == (old self).allows(conditions) }
  claim every serial: Serial {
    every condition: Condition {
      @could_be(serial, condition) == (old self).could_be(serial, condition)
    }
  }

  claim (old @clues).has_all(@clues)
  claim every clue: Clue {
    @telling_clues().has(clue) == (old self).telling_clues().has(clue)
  }

  claim @clues.size <= @telling_clues().size + max_unseen

  unseen = @may_yet_tell()
  spent = @clues.filter(clue => not @is_telling(clue) and not unseen.has(clue))
  spec earlier = self
  @clues.retain(clue => not spent.has(clue))

  // Each clue that names one part is still here, and those are what explain the others.
  prove every clue in earlier.clues {
    if clue.parts.size == 1 { @clues.has(clue) }
  }

  prove every clue in earlier.clues { @explains(clue) == earlier.explains(clue) }
  prove every clue in earlier.clues { @clues.has(clue) or @explains(clue) }
  prove every conditions: Conditions {
    every clue in earlier.clues {
      if @allows(conditions) and @explains(clue) {
        not would_pass(conditions, clue.load, clue.parts)
      }
    }
  }

  prove every clue in earlier.clues { @is_telling(clue) == earlier.is_telling(clue) }
  prove every clue: Clue {
    (@clues.has(clue) and @is_telling(clue))
      == (earlier.clues.has(clue) and earlier.is_telling(clue))
  }

  prove every clue in @clues { @telling_clues().has(clue) or unseen.has(clue) }
  proof pigeonhole(@clues.items(), item => item.key, @telling_clues() + unseen)
}

// An explained failure is shown once its other parts are cleared, since it then names the faulty
// one alone. That adds nothing if an earlier clue would get there first. Returns the latest of the
// rest.
fn Evidence.may_yet_tell(self) -> List<Clue> {
  claim result.size <= max_unseen

  var shown = Set<Clue>(), unseen = List<Clue>()
  for clue in @clues {
    if @is_telling(clue) {
      shown.add(clue)
    } else if not clue.parts.any(serial => shown.has(Clue { load: clue.load, parts: [serial] }))
        and not unseen.any(earlier => earlier.is_within(clue)) {
      unseen.push(clue)
      if unseen.size > max_unseen { _ = unseen.remove(0) }
    }
  }

  unseen
}

fn Clue.is_within(self, other: Clue) -> Bool {
  @load == other.load
    and @parts.size < other.parts.size
    and @parts.all(serial => other.parts.has(serial))
}
