import ./samples { kettle }

fn model_of(parts: Str) -> Model {
  Model(json.decode<Design>(`{"name":"toy","parts":[` + parts + "]}"))
}

test "a part needs what its needs need, and is under what its covers are under" {
  parts = kettle().design().parts
  expect parts[7].name == "fog-spout" and parts[7].needs == ["dew-pump", "ember-coil", "spark-cell"]
  expect parts[5].name == "ember-coil" and parts[5].under == ["hood", "drip-shield"]
}

test "a part may cover one that it needs, and name one that comes later" {
  model = model_of(
    `{"name":"dial","needs":["board"],"symptom":"Blank."},{"name":"board","under":["dial"]}`
  )
  expect model.slots[0].needs == [1] and model.slots[1].under == [0]
}

test "a design that makes no sense is refused" {
  expect model_of(`{"name":"a"},{"name":"a"}`) fails :in_part(1, :repeated_name)
  expect model_of(`{"name":"a","needs":["b"]}`) fails :in_part(0, :unknown_name)
  expect model_of(`{"name":"a","under":["b"]}`) fails :in_part(0, :unknown_name)
  expect model_of(`{"name":"a","needs":["a"]}`) fails :in_part(0, :needs_itself)
  expect model_of(
    `{"name":"a","under":["b"]},{"name":"b","under":["c"]},{"name":"c","under":["b"]}`
  ) fails :in_part(1, :under_itself)
  expect model_of(`{"name":"a","is_cover":true,"symptom":"Dent."}`) fails :in_part(
    0,
    :working_cover,
  )
  expect model_of(`{"name":"a","is_cover":true,"needs":["b"]},{"name":"b"}`) fails :in_part(
    0,
    :working_cover,
  )
  expect model_of(`{"name":"a","needs":["b"]},{"name":"b","is_cover":true}`) fails :in_part(
    1,
    :working_cover,
  )
  expect model_of(`{"name":"a"}`) fails :no_symptom
}

type Few = Int where 0 <= it < 6

test "covers come off in order, however they're stacked" (stacked: List<(Few, Few)>) {
  var parts = List.filled_by(6, at => PartDesign { name: "p{at}", symptom: "Silent." })
  for (upper, lower) in stacked { parts[lower].under.push("p{upper}") }
  model = Model(Design { name: "toy", parts }) catch e {
    expect e is :in_part(_, :under_itself)
    return
  }

  order = model.removal_order()
  expect order.sorted() == [0, 1, 2, 3, 4, 5]
  for (upper, lower) in stacked {
    expect order.find(upper) is some(first) and order.find(lower) is some(second) and first < second
  }
}
