import ../samples {
  dew_pump, faults, fit, hood, mood_lamp, next_kettle, noon, probe, remove, run, ship, sigh_valve,
  spark_cell, swap, tear_down,
}

test "a test tells nothing until its hours have passed" {
  var workshop = workshop_with([faults([mood_lamp])])
  before = workshop.suspects(1)
  workshop.book_at_noon([run(1, :soak)])
  expect workshop.finish_job(noon + 6h - 1ms, 1h) is none and workshop.suspects(1) == before
  expect workshop.finish_job(noon + 6h, 1h)?.entry.symptoms == some(["The lamp stays dark."])
  expect workshop.suspects(1).map(suspect => suspect.serial) == [mood_lamp, sigh_valve]
}

test "a probe in a machine is failed by a part that it needs, and one on the shelf isn't" {
  var workshop = workshop_with([faults([spark_cell])])
  done = workshop.work([probe(mood_lamp), remove(mood_lamp), probe(mood_lamp)])
  expect done[0].entry.reading == Reading { parts: [spark_cell, mood_lamp], passed: false }
  expect done[2].entry.reading == Reading { parts: [mood_lamp], passed: true }
  expect workshop.suspects(1)[0].serial == spark_cell and workshop.suspects(1)[0].is_certain
}

test "a worn part from a donor gets through a quick run, and the machine comes back" {
  var workshop = workshop_with([faults([dew_pump]), faults([mood_lamp], worn: [dew_pump])])
  spare = dew_pump + next_kettle
  done = workshop.work([tear_down(2), remove(hood), swap(dew_pump, spare), fit(hood, 1), run(1)])
  expect done[4].entry.symptoms == some([])
  expect workshop.suspects(1)
    .any(suspect => suspect.serial == spare and suspect.could_be == [:worn])

  var shipment = copy workshop.work([ship(1)])[0].shipment else panic("it was shipped")
  shipment.settle()
  expect shipment.report().faults
    == [ShippedPart { serial: spare, name: "dew-pump", condition: :worn }]
  expect workshop.last_runs.is_empty()
}
