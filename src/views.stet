// What a volunteer is shown of their workshop.
import json { Json }
import ./evidence { Clue, Serial }
import ./layout { Tag }
import ./model { Name }
import ./queue { Booking }
import ./workshop { Seen, Suspect, Tally, Workshop }

// `under` has the parts that would have to come off to reach this one, in that order.
pub data FittedPart { serial: Serial, name: Name, under: List<Serial> }

pub data MachineView is Json {
  machine: Tag,
  model: Name,
  last_run: Seen,
  parts: List<FittedPart>,
  missing: List<Name>,
  suspects: List<Suspect>,
  clues: List<Clue>,
}

// `tag` has to be on the rack.
pub fn machine(workshop: Workshop, tag: Tag) -> MachineView {
  claim result.machine == tag and result.suspects == workshop.suspects(tag)
  claim workshop.has_real_faults_in(result.suspects, tag)

  model = workshop.layout.machines[tag]
  fitted = workshop.layout.fitted(tag)
  order = model.removal_order()
  var parts = List<FittedPart>(), missing = List<Name>()
  for at, slot in model.slots {
    if fitted.get(at) is some(serial) {
      under = order.filter(upper => slot.under.has(upper)).filter_map(upper => fitted.get(upper))
      parts.push(FittedPart { serial, name: slot.name, under })
    } else {
      missing.push(slot.name)
    }
  }

  serials = Set.of(fitted.values())
  clues = workshop.stock.evidence.telling_clues()
  MachineView {
    machine: tag,
    model: model.name,
    last_run: workshop.last_runs[tag],
    parts,
    missing,
    suspects: workshop.suspects(tag),
    clues: clues.filter(clue => clue.parts.any(serial => serials.has(serial))),
  }
}

pub data LoosePart { serial: Serial, model: Name, name: Name }
pub data Shelf { parts: List<LoosePart>, suspects: List<Suspect> }

pub data AttemptView is Json { exercise: Name, hours_left: Int, lot_left: List<Name> }

pub fn attempt(workshop: Workshop) -> AttemptView? {
  open = try workshop.attempt
  AttemptView {
    exercise: open.exercise,
    hours_left: try workshop.hours_left(),
    lot_left: open.lot.models(),
  }
}

pub data WorkshopView is Json {
  machines: List<MachineView>,
  shelf: Shelf,
  queue: List<Booking>,
  tally: Tally,
  attempt: AttemptView?,
}

pub fn whole(workshop: Workshop) -> WorkshopView {
  claim result.shelf.suspects == workshop.suspects(none)
  claim workshop.has_real_faults_in(result.shelf.suspects, none)
  claim every tag, _ in workshop.layout.machines {
    result.machines.any(view => view.machine == tag)
  }

  claim every view in result.machines { workshop.has_real_faults_in(view.suspects, view.machine) }

  loose = workshop.layout.parts.filter_map((serial, part) => {
    if part.machine is none {
      LoosePart { serial, model: part.model, name: part.name }
    } else {
      none
    }
  })

  WorkshopView {
    machines: workshop.layout.machines.keys().map(tag => machine(workshop, tag)),
    shelf: Shelf { parts: loose, suspects: workshop.suspects(none) },
    queue: workshop.queue.bookings,
    tally: workshop.tally,
    attempt: attempt(workshop),
  }
}
