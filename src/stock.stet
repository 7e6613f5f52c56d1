// The hidden condition of each part in a workshop. It's kept by serial, and this module knows
// nothing of where a part is, so moving one can't change it.
import server/store
import ./evidence { Condition, Conditions, Evidence, Load, Serial, condition_in, would_pass }

pub type Stock { conditions: Conditions = Map(), pub readonly evidence: Evidence = Evidence() }
  // The evidence never rules out the truth.
  claim @evidence.allows(@conditions)
  claim every clue in @evidence.clues {
    every serial in clue.parts { @conditions.has(serial) }
  }

  // A part's condition never changes.
  claim every method { @keeps_conditions_of(old self) }

pub Stock is store.Row

pub fn Stock.new() -> Stock { Stock {} }

pub spec fn Stock.condition(self, serial: Serial) -> Condition? { @conditions.get(serial) }

pub spec fn Stock.truth(self) -> Conditions { @conditions }

// Whether each part that's in both has the same condition in both.
pub spec fn Stock.keeps_conditions_of(self, earlier: Stock) -> Bool {
  every serial: Serial {
    if earlier.condition(serial) is some(was) and @condition(serial) is some(now) { now == was }
  }
}

// Whether each part that was in stock earlier still is, in the same condition.
pub spec fn Stock.has_all_of(self, earlier: Stock) -> Bool {
  every serial: Serial {
    earlier.condition(serial) is none or @condition(serial) == earlier.condition(serial)
  }
}

// Whether each part whose serial is `last` or lower was in stock earlier, or was set aside, in the
// same condition.
pub fn Stock.comes_from(self, earlier: Stock, set_aside: Stock?, last: Serial) -> Bool {
  every serial, condition in @conditions {
    serial > last
      or earlier.conditions.get(serial) == condition
      or set_aside?.conditions.get(serial) == condition
  }
}

spec fn Stock.differs_only_at(self, earlier: Stock, serial: Serial) -> Bool {
  every other: Serial {
    other == serial or @condition(other) == earlier.condition(other)
  }
}

pub fn Stock.add(edit self, serial: Serial, condition: Condition) {
  proved require @condition(serial) is none
  claim @condition(serial) == condition and @differs_only_at(old self, serial)
  claim identical(@evidence, old @evidence)

  if @conditions.has(serial) { panic("a serial is only used once") }
  @conditions[serial] = condition
}

// Whether a test of each of these sets of parts would give its true result, were they as in
// `other`.
pub spec fn Stock.agrees_with(self, other: Conditions, load: Load, tests: [[Serial]]) -> Bool {
  every parts in tests {
    would_pass(other, load, parts) == would_pass(@conditions, load, parts)
  }
}

// Whether the evidence has gained just the true results of testing each of these sets of parts.
pub spec fn Stock.has_learned(self, earlier: Stock, load: Load, tests: [[Serial]]) -> Bool {
  every other: Conditions {
    @evidence.allows(other)
      == (earlier.evidence.allows(other) and earlier.agrees_with(other, load, tests))
  }
}

// Whether nothing more is ruled out than was, and nothing is forgotten of a part that's still here.
pub spec fn Stock.knows_as_much_as(self, earlier: Stock) -> Bool {
  (every other: Conditions {
    if earlier.evidence.allows(other) { @evidence.allows(other) }
  })
    and every serial, _ in @conditions {
      every condition: Condition {
        @evidence.could_be(serial, condition) == earlier.evidence.could_be(serial, condition)
      }
    }
}

// Runs a test on some parts, and adds its result to the evidence. Returns whether it passed.
pub fn Stock.passes(edit self, load: Load, parts: [Serial]) -> Bool {
  proved require every serial in parts { @condition(serial) is not none }
  claim result == every serial in parts { @condition(serial)?.withstands(load) == true }
  claim identical(@conditions, old @conditions)
  claim @has_learned(old self, load, [parts])

  if not parts.all(serial => @conditions.has(serial)) { panic("a tested part is in stock") }
  passed = parts.all(serial => condition_in(@conditions, serial).withstands(load))
  @evidence.record(load, parts, passed)
  passed
}

// Takes a part out of the workshop for good, and returns its condition.
pub fn Stock.release(edit self, serial: Serial) -> Condition {
  proved require @condition(serial) is not none
  claim result == (old self).condition(serial) and @condition(serial) is none
  claim @differs_only_at(old self, serial) and @knows_as_much_as(old self)

  condition = @conditions.swap_remove(serial) else panic("a part only leaves once")
  @evidence.forget(serial)
  condition
}

pub fn Stock.drop_spent_clues(edit self) { @evidence.drop_spent_clues() }

// Returns the faults that a part could have, going only by the evidence.
pub fn Stock.possible_faults(self, serial: Serial) -> List<Condition> {
  claim if @condition(serial) is some(real) and real is not :sound { result.has(real) }
  claim every fault: Condition {
    result.has(fault) == (fault is not :sound and @evidence.could_be(serial, fault))
  }

  @evidence.possible(serial).filter(condition => condition is not :sound)
}
