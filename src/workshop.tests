import ./samples { ember_coil, faults, kettle, sigh_valve }

fn workshop_with(machines: [List<Condition>]) -> Workshop {
  var workshop = Workshop()
  for conditions in machines { _ = workshop.receive(kettle(), conditions) }
  workshop
}

test "a machine arrives with symptoms, and the part that explains most of them comes first" {
  workshop = workshop_with([faults([ember_coil])])
  expect workshop.last_runs[1].symptoms == ["It never whistles.", "No fog comes out."]
  suspects = workshop.suspects(1)
  expect suspects.map(suspect => suspect.name)
    == ["ember-coil", "dew-pump", "whistle", "fog-spout", "sigh-valve", "spark-cell", "mood-lamp"]
  expect suspects[0].could_be == [:dead, :worn] and not suspects[0].is_certain
  expect suspects[6].could_be == [:worn] and suspects[6].clues == 0
}

test "a machine with no symptoms has its dead part where it doesn't show" {
  workshop = workshop_with([faults([sigh_valve])])
  expect workshop.last_runs[1].symptoms == []
  expect workshop.suspects(1)[0] == Suspect {
    serial: sigh_valve,
    name: "sigh-valve",
    could_be: [:dead],
    is_certain: true,
    clues: 1,
  }
}
