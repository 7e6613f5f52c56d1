import ./model { Design, PartDesign }
import ./samples { drip_shield, ember_coil, hood, kettle, kettles, next_kettle, spark_cell }

test "covers come off from the outside in" {
  var layout = kettles(1)
  expect layout.remove(drip_shield) fails :covered_by(hood)
  expect layout.remove(hood) == 1
  expect layout.remove(ember_coil) fails :covered_by(drip_shield)
  expect layout.remove(drip_shield) == 1 and layout.remove(ember_coil) == 3
  expect layout.remove(ember_coil) fails :on_shelf(ember_coil)
}

test "an outer cover is in the way even if the inner one was left off" {
  var layout = kettles(1)
  for serial in [hood, drip_shield] { _ = layout.remove(serial) }
  _ = layout.fit(hood, 1)
  expect layout.remove(ember_coil) fails :covered_by(hood)
  expect layout.fit(drip_shield, 1) fails :covered_by(hood)
}

test "a part is fitted only from the shelf, to an empty slot of its own model" {
  var layout = kettles(2)
  toy = Design { name: "toy", parts: [PartDesign { name: "bell", symptom: "Silent." }] }
  expect layout.receive(Model(toy)) == 3
  expect layout.fit(spark_cell, 2) fails :in_machine(spark_cell)
  _ = layout.remove(spark_cell)
  expect layout.fit(spark_cell, 2) fails :slot_taken(12)
  expect layout.fit(spark_cell, 3) fails :does_not_fit(spark_cell)
  expect layout.fit(spark_cell, 4) fails :no_such_machine(4)
  _ = layout.remove(spark_cell + next_kettle)
  _ = layout.fit(spark_cell, 2)
  expect layout.fitted(2).get(2) == spark_cell and layout.fitted(1).get(2) is none
  expect layout.fit(spark_cell, 1) fails :in_machine(spark_cell)
}

test "only a part on the shelf can be thrown away" {
  var layout = kettles(1)
  expect layout.bin(hood) fails :in_machine(hood)
  _ = layout.remove(hood)
  layout.bin(hood)
  expect layout.fit(hood, 1) fails :no_such_part(hood)
}

test "a full rack takes no machine until one has left" {
  var layout = kettles(4)
  expect layout.receive(kettle()) fails :rack_full
  layout.send_away(4)
  expect layout.receive(kettle()) == 5 and layout.fitted(5).get(0) == 37
}

test "a workshop holds up to 500 parts" {
  var layout = Layout()
  for _ in 0..55 {
    tag = layout.receive(kettle())
    for _, serial in layout.fitted(tag) { _ = layout.remove(serial) }
    layout.send_away(tag)
  }

  for serial in 1..=3 { layout.bin(serial) }
  expect layout.receive(kettle()) fails :shelf_full
  layout.bin(4)
  _ = layout.receive(kettle())
  expect layout.parts.size == 500
}
