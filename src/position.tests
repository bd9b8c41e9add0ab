test "a short step keeps its digits, however far along it starts" (millions: u16, tenths: i8) {
  start = Position(1e6 * F64(millions)).plus(1.0 / 3.0)
  step = F64(tenths) / 10.0
  end = start.plus(step)
  expect end.minus(start).is_near(step, 2e-16 * step.abs())
  expect (start < end) == (step > 0.0) and (start == end) == (step == 0.0)
}

test "positions that are too close for one float are still in order" {
  start = Position(1e9)
  expect start.plus(-1e-12) < start < start.plus(1e-12) < start.plus(2e-12)
}

test "an infinite distance leads beyond every other position" {
  (start, far) = (Position(1e9).plus(0.1), F64.infinity())
  expect start.plus(-far) < start < start.plus(far)
  expect start.plus(far).minus(start) == far
}
