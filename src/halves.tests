test "a long sum keeps its digits, where one at a time would lose them" {
  tenths = List.filled(100_000, 0.1)
  expect sum(tenths, run => run.sum(), (a, b) => a + b).is_near(10_000.0, 1e-11)
  expect not tenths.sum().is_near(10_000.0, 1e-9)
}

test "every item is added once" (count: u8) {
  items = List.filled_by(Int(count), index => index + 1)
  expect sum(items, run => run.sum(), (a, b) => a + b) == items.sum()
}
