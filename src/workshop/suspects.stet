// The list of suspects, which is what a volunteer plays by.
part of workshop

// A part that may be faulty. `is_certain` says that it can't be sound, and `clues` counts the
// failures that it could explain.
pub data Suspect is Json {
  serial: Serial,
  name: Name,
  could_be: List<Condition>,
  is_certain: Bool,
  clues: Int,
}

// Returns the suspects in a machine, or on the shelf if `place` is none. Certain ones come first,
// and then those that the most clues point to.
pub fn Workshop.suspects(self, place: Tag?) -> List<Suspect> {
  // Every real fault is listed.
  claim @has_real_faults_in(result, place)

  // So is every other fault that the evidence leaves open.
  claim every serial, part in @layout.parts {
    every fault: Condition {
      if part.machine == place and fault is not :sound and @stock.evidence.could_be(serial, fault) {
        any suspect in result { suspect.serial == serial and suspect.could_be.has(fault) }
      }
    }
  }

  // Each suspect is there, and has a fault that it could be.
  claim every suspect in result {
    @layout.parts.get(suspect.serial) is some(part)
      and part.machine == place
      and not suspect.could_be.is_empty()
      and not suspect.could_be.has(:sound)
  }

  // Nothing that the evidence rules out is listed.
  claim every suspect in result {
    every fault in suspect.could_be { @stock.evidence.could_be(suspect.serial, fault) }
  }

  // A sound part is never called certainly faulty.
  claim every suspect in result {
    if suspect.is_certain { @stock.condition(suspect.serial) != some(:sound) }
  }

  clues = @stock.evidence.telling_clues()
  found = @layout.parts.entry_list().filter_map(entry => {
    if entry.value.machine == place { @suspect(entry.key, entry.value.name, clues) } else { none }
  })

  found.sorted_by(suspect => (not suspect.is_certain, -suspect.clues, -suspect.could_be.size))
}

fn Workshop.suspect(self, serial: Serial, name: Name, clues: [Clue]) -> Suspect? {
  could_be = @stock.possible_faults(serial)
  if could_be.is_empty() { return none }
  Suspect {
    serial,
    name,
    could_be,
    is_certain: not @stock.evidence.could_be(serial, :sound),
    clues: clues.count(clue => clue.parts.has(serial)),
  }
}

// Whether every part in that place is sound, or else is among `suspects` with its real fault.
pub spec fn Workshop.has_real_faults_in(self, suspects: [Suspect], place: Tag?) -> Bool {
  every serial, part in @layout.parts {
    if part.machine == place {
      @stock.condition(serial) is some(real)
        and (real is :sound
          or any suspect in suspects { suspect.serial == serial and suspect.could_be.has(real) })
    }
  }
}
