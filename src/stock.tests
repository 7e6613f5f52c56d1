fn stock_of(conditions: [Condition]) -> Stock {
  var stock = Stock()
  for serial, condition in conditions { stock.add(serial, condition) }
  stock
}

test "a worn part passes a quick test and fails a soak" {
  var stock = stock_of([:sound, :worn])
  expect stock.passes(:quick, [0, 1])
  expect not stock.passes(:soak, [0, 1])
  expect stock.passes(:soak, [0])
  expect stock.possible_faults(0) == [] and stock.possible_faults(1) == [:worn]
}

test "one fault doesn't hide another from the list" {
  var stock = stock_of([:dead, :dead])
  expect not stock.passes(:quick, [0, 1])
  expect not stock.passes(:quick, [0])
  expect stock.possible_faults(0) == [:dead] and stock.possible_faults(1) == [:dead, :worn]
}

test "a part leaves in the condition that it came in" {
  var stock = stock_of([:worn, :dead])
  expect not stock.passes(:soak, [0, 1])
  expect stock.release(0) == :worn
  expect stock.possible_faults(1) == [:dead, :worn]
}
