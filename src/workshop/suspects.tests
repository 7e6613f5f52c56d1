import random
import ../model { Design, PartDesign }
import ../samples {
  bin, ember_coil, faults, loom, mood_lamp, next_kettle, probe, remove, run, sigh_valve, swap,
}
import ../views

test "a machine arrives with symptoms, and the part that explains most of them comes first" {
  workshop = workshop_with([faults([ember_coil])])
  expect workshop.last_runs[1].symptoms == ["It never whistles.", "No fog comes out."]
  suspects = workshop.suspects(1)
  expect suspects.map(suspect => suspect.name)
    == ["ember-coil", "dew-pump", "whistle", "fog-spout", "sigh-valve", "spark-cell", "mood-lamp"]
  expect suspects[0].could_be == [:dead, :worn] and not suspects[0].is_certain
  expect suspects[6].could_be == [:worn] and suspects[6].clues == 0
}

test "once a fault is pinned down, no other part is blamed for the symptoms" {
  suspects = workshop_with([faults([mood_lamp])]).suspects(1)
  expect suspects[0].serial == mood_lamp and suspects[1..].all(suspect => suspect.clues == 0)
}

test "a machine with no symptoms has its dead part where it doesn't show" {
  workshop = workshop_with([faults([sigh_valve])])
  expect workshop.last_runs[1].symptoms == []
  expect workshop.suspects(1)[0] == Suspect {
    serial: sigh_valve,
    name: "sigh-valve",
    could_be: [:dead],
    is_certain: true,
    clues: 1,
  }
}

test "a fault, and what's known of it, moves with its part" {
  var workshop = workshop_with([faults([mood_lamp]), faults([sigh_valve])])
  done = workshop.work([swap(mood_lamp, mood_lamp + next_kettle), run(1), run(2)])
  expect done[1].entry.symptoms == some([])
  expect done[2].entry.symptoms == some(["The lamp stays dark."])
  expect workshop.suspects(2).count(suspect => suspect.is_certain) == 2
  expect workshop.suspects(1).all(suspect => not suspect.is_certain)
}

test "two probes along a chain find a fault that the symptoms leave open" {
  var workshop = Workshop(), conditions = List.filled(12, Condition.sound)
  conditions[7] = :dead
  _ = workshop.receive(loom(), conditions)
  expect workshop.suspects(1).count(suspect => suspect.could_be.has(:dead)) == 5
  _ = workshop.work([remove(1), remove(2), probe(8), probe(7)])
  expect workshop.suspects(1)[0].name == "vowel-comb" and workshop.suspects(1)[0].is_certain
}

// A dead horn and a dead reed make this the same kind of silent, and only the reed needs the pump.
fn organ() -> Model {
  parts: List<PartDesign> = [
    PartDesign { name: "horn", symptom: "Silent." },
    PartDesign { name: "pump" },
    PartDesign { name: "reed", needs: ["pump"], symptom: "Silent." },
  ]

  Model(Design { name: "organ", parts })
}

test "a symptom that several parts can cause doesn't say which of them did" {
  conditions = each(
    [Condition.dead, :sound, :sound],
    [Condition.sound, :dead, :sound],
    [Condition.sound, :worn, :dead],
    [Condition.dead, :sound, :dead],
  )
  var workshop = Workshop()
  _ = workshop.receive(organ(), conditions)
  expect workshop.suspects(1).map(suspect => suspect.could_be) == List.filled(3, [:dead, :worn])
  expect workshop.last_runs[1].symptoms == ["Silent."]

  expect workshop.work([run(1, :soak)])[0].entry.symptoms == some(["Silent."])
  expect workshop.suspects(1).map(suspect => suspect.could_be) == List.filled(3, [:dead, :worn])
}

fn are_all_open(suspects: [Suspect]) -> Bool {
  suspects.size == 39
    and suspects.all(each => each.could_be == [:dead, :worn] and not each.is_certain)
}

test "failures that a dead part explains don't stop the tests, and leave with that part" {
  var workshop = two_chains()
  for at in 1..40 {
    expect workshop.work([swap(1 + at, 41 + at), run(1), run(2)]).size == 3
  }

  for (tag, first) in [(1, 1), (2, 41)] {
    shown = views.machine(workshop, tag)
    expect shown.clues == [Clue { load: :quick, parts: [first] }]
    expect shown.suspects[0]
      == Suspect { serial: first, name: "p0", could_be: [:dead], is_certain: true, clues: 1 }
    expect are_all_open(shown.suspects[1..])
  }

  second = views.machine(workshop, 2)
  _ = workshop.work([remove(1), bin(1)])
  expect views.machine(workshop, 1).clues == [] and are_all_open(workshop.suspects(1))
  expect views.machine(workshop, 2) == second
}

// With few symptoms, nearly every run fails with a new set of parts, and none is within another.
test "explained failures of any kind neither stop the tests nor pile up" {
  var workshop = two_chains(with_symptoms: each(1, 5, 39)), rng = random.new(1)
  load = each(Load.all)
  _ = workshop.work([probe(1), probe(41)])
  for _ in 0..600 {
    at = 1 + rng.below(39)
    _ = workshop.work([swap(1 + at, 41 + at), run(1, load), run(2, load)])
    expect workshop.stock.evidence.clues.size <= 2 + max_unseen
  }

  expect workshop.stock.evidence.telling_clues().map(clue => clue.parts) == [[1], [41]]
}
