fn shipped(conditions: [Condition]) -> Shipment {
  var parts = List<ShippedPart>()
  for serial, condition in conditions { parts.push(ShippedPart { serial, name: "cog", condition }) }
  Shipment(1, "toy", parts, Moment.epoch(), 1h)
}

test "the worst part decides when a machine's fate is known" {
  expect shipped([:worn, :dead, :sound]).settles_at() == Moment.epoch() + 24h
  expect shipped([:sound, :worn]).settles_at() == Moment.epoch() + 72h
  expect shipped([:sound, :sound]).settles_at() == Moment.epoch() + 96h
}

test "a doomed machine looks like a good one until it comes back" {
  var good = shipped([:sound, :sound, :sound]), bad = shipped([:worn, :sound, :dead])
  expect good.report() == bad.report() and good.report().status == :in_use

  good.settle()
  bad.settle()
  expect good.report().status == :held_up and good.settles_at() is none
  expect bad.report().status == :came_back
  expect bad.report().faults.map(part => (part.serial, part.condition)) == [(0, :worn), (2, :dead)]
}
