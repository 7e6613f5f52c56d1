// job.stet has its own `tear_down` and `ship`, so the samples' need their prefix here.
import ./samples {
  dew_pump, drip_shield, ember_coil, fog_spout, hood, kettles, mood_lamp, next_kettle, probe,
  remove, run, sigh_valve, spark_cell, swap, whistle,
}

test "each symptom depends on its part and on all that the part needs" {
  var layout = kettles(1)
  work = run(1, :soak).carry_out(edit layout)
  expect work.hours == 6
  expect work.effect == :ran(1, :soak, [
    Sign { symptom: "The lamp stays dark.", parts: [spark_cell, mood_lamp] },
    Sign { symptom: "It never whistles.", parts: [spark_cell, ember_coil, whistle] },
    Sign { symptom: "No fog comes out.", parts: [spark_cell, dew_pump, ember_coil, fog_spout] },
  ])
}

test "a machine runs with its covers off, but not with a working part missing" {
  var layout = kettles(1)
  for part in [hood, drip_shield] { _ = remove(part).carry_out(edit layout) }
  expect run(1).carry_out(edit layout).hours == 1
  _ = remove(sigh_valve).carry_out(edit layout)
  expect run(1).carry_out(edit layout) fails :missing_parts(1)
}

test "a probe has to reach its part, and tests what the part needs unless it's on the shelf" {
  var layout = kettles(1)
  expect probe(dew_pump).carry_out(edit layout) fails :covered_by(hood)
  _ = remove(hood).carry_out(edit layout)
  expect probe(dew_pump).carry_out(edit layout).effect == :probed(:quick, [spark_cell, dew_pump])
  _ = remove(dew_pump).carry_out(edit layout)
  expect probe(dew_pump).carry_out(edit layout).effect == :probed(:quick, [dew_pump])
  expect probe(fog_spout).carry_out(edit layout) fails :missing_parts(1)
}

test "a swap has to reach both parts" {
  var layout = kettles(2)
  other_pump = dew_pump + next_kettle
  _ = remove(hood).carry_out(edit layout)
  var trial = copy layout
  expect swap(dew_pump, other_pump).carry_out(edit trial) fails :covered_by(10)
  _ = remove(hood + next_kettle).carry_out(edit layout)
  expect swap(dew_pump, other_pump).carry_out(edit layout).hours == 8
  expect layout.part(dew_pump).machine == 2 and layout.part(other_pump).machine == 1
}

test "a swap takes two parts of one kind, of which one may be on the shelf" {
  var layout = kettles(2)
  other_cell = spark_cell + next_kettle
  expect swap(spark_cell, spark_cell).carry_out(edit layout) fails :does_not_fit(spark_cell)
  expect swap(spark_cell, mood_lamp).carry_out(edit layout) fails :does_not_fit(mood_lamp)
  _ = remove(spark_cell).carry_out(edit layout)
  expect swap(spark_cell, other_cell).carry_out(edit layout).hours == 2
  expect layout.part(spark_cell).machine == 2 and layout.part(other_cell).machine is none
  _ = remove(spark_cell).carry_out(edit layout)
  expect swap(spark_cell, other_cell).carry_out(edit layout) fails :on_shelf(spark_cell)
}

test "a teardown shelves every part in half the time, and frees the machine's place" {
  var layout = kettles(1)
  _ = remove(mood_lamp).carry_out(edit layout)
  expect samples.tear_down(1).carry_out(edit layout).hours == 6
  expect layout.machines.is_empty() and layout.parts.count((_, part) => part.machine is none) == 9
}

test "only a whole machine is shipped, and its parts go with it" {
  var layout = kettles(2)
  _ = remove(hood).carry_out(edit layout)
  expect samples.ship(1).carry_out(edit layout) fails :missing_parts(1)
  work = samples.ship(2).carry_out(edit layout)
  expect work.effect is :shipped(2, "fog-kettle", parts) and parts.size == 9
  expect layout.machines.keys() == [1] and layout.parts.keys() == [1, 2, 3, 4, 5, 6, 7, 8, 9]
}
