import ./samples {
  bin, dew_pump, ember_coil, faults, fit, hood, kettle, mood_lamp, next_kettle, probe, remove, run,
  scrap, send, sigh_valve, spark_cell, trade,
}

const noon = Moment.epoch() + 12h

fn workshop_with(machines: [List<Condition>]) -> Workshop {
  var workshop = Workshop()
  for conditions in machines { _ = workshop.receive(kettle(), conditions) }
  workshop
}

test "a machine arrives with symptoms, and the part that explains most of them comes first" {
  workshop = workshop_with([faults([ember_coil])])
  expect workshop.last_runs[1].symptoms == ["It never whistles.", "No fog comes out."]
  suspects = workshop.suspects(1)
  expect suspects.map(suspect => suspect.name)
    == ["ember-coil", "dew-pump", "whistle", "fog-spout", "sigh-valve", "spark-cell", "mood-lamp"]
  expect suspects[0].could_be == [:dead, :worn] and not suspects[0].is_certain
  expect suspects[6].could_be == [:worn] and suspects[6].clues == 0
}

test "a machine with no symptoms has its dead part where it doesn't show" {
  workshop = workshop_with([faults([sigh_valve])])
  expect workshop.last_runs[1].symptoms == []
  expect workshop.suspects(1)[0] == Suspect {
    serial: sigh_valve,
    name: "sigh-valve",
    could_be: [:dead],
    is_certain: true,
    clues: 1,
  }
}

// Books some jobs and waits for them all.
fn Workshop.work(edit self, jobs: [Job]) -> List<Finished> {
  @book(jobs, noon, 1h)
  var done = List<Finished>()
  while @finish_job(noon + 10_000h, 1h) is some(finished) { done.push(finished) }
  done
}

test "a test tells nothing until its hours have passed" {
  var workshop = workshop_with([faults([mood_lamp])])
  before = workshop.suspects(1)
  workshop.book([run(1, :soak)], noon, 1h)
  expect workshop.finish_job(noon + 6h - 1ms, 1h) is none and workshop.suspects(1) == before
  expect workshop.finish_job(noon + 6h, 1h)?.entry.symptoms == some(["The lamp stays dark."])
  expect workshop.suspects(1).map(suspect => suspect.serial) == [mood_lamp, sigh_valve]
}

test "a fault, and what's known of it, moves with its part" {
  var workshop = workshop_with([faults([mood_lamp]), faults([sigh_valve])])
  done = workshop.work([trade(mood_lamp, mood_lamp + next_kettle), run(1), run(2)])
  expect done[1].entry.symptoms == some([])
  expect done[2].entry.symptoms == some(["The lamp stays dark."])
  expect workshop.suspects(2).count(suspect => suspect.is_certain) == 2
  expect workshop.suspects(1).all(suspect => not suspect.is_certain)
}

test "a worn part from a donor gets through a quick run, and the machine comes back" {
  var workshop = workshop_with([faults([dew_pump]), faults([mood_lamp], worn: [dew_pump])])
  spare = dew_pump + next_kettle
  done = workshop.work([scrap(2), remove(hood), trade(dew_pump, spare), fit(hood, 1), run(1)])
  expect done[4].entry.symptoms == some([])
  expect workshop.suspects(1)
    .any(suspect => suspect.serial == spare and suspect.could_be == [:worn])

  var shipment = copy workshop.work([send(1)])[0].shipment else panic("it was shipped")
  shipment.settle()
  expect shipment.report().faults
    == [ShippedPart { serial: spare, name: "dew-pump", condition: :worn }]
  expect workshop.last_runs.is_empty()
}

test "a probe in a machine is failed by a part that it needs, and one on the shelf isn't" {
  var workshop = workshop_with([faults([spark_cell])])
  done = workshop.work([probe(mood_lamp), remove(mood_lamp), probe(mood_lamp)])
  expect done[0].entry.reading == Reading { parts: [spark_cell, mood_lamp], passed: false }
  expect done[2].entry.reading == Reading { parts: [mood_lamp], passed: true }
  expect workshop.suspects(1)[0].serial == spark_cell and workshop.suspects(1)[0].is_certain
}

test "a workshop with 1,000 clues takes no test until some are gone" {
  var workshop = workshop_with(List.filled(2, faults([spark_cell])))
  for n in 0..1_000 {
    others = List.filled_by(10, bit => bit + 4).filter(serial => (n >> (serial - 4)) % 2 == 1)
    _ = workshop.stock.passes(:soak, [spark_cell] + others + [14 + n % 5])
    _ = workshop.stock.passes(:quick, [spark_cell] + others + [14 + n / 200])
  }

  expect workshop.book([run(2)], noon, 1h) fails :too_many_clues
  expect workshop.work([remove(spark_cell), bin(spark_cell)]).size == 2
  expect workshop.work([run(2)]).size == 1
}
