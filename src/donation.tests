import ./samples { kettle }

test "every donation has a dead part, any working part can be faulty, and no cover is" {
  model = kettle()
  draws = List.filled_by(1_000, _ => draw_conditions(model))
  expect draws.all(conditions => conditions.has(:dead))
  for at, slot in model.slots {
    expect draws.any(conditions => conditions[at] is :dead) == not slot.is_cover
    expect draws.any(conditions => conditions[at] is :worn) == not slot.is_cover
  }

  expect 280 <= draws.count(conditions => conditions.has(:worn)) <= 440
  expect 80 <= draws.count(conditions => conditions.count(each => each is :dead) > 1) <= 190
}
