const logged = Axis { scale: :log_axis }

test "a distance keeps its digits, from neighboring floats to the ends of their range" {
  (shift, from, to, expected) = each(
    (0.0, 1.0, 100.0, 4.605170185988092),
    (1.0, 99.0, 0.0, -4.605170185988092),
    (0.0, 1e15, 1e15 + 0.125, 1.25e-16),
    (1.0, 0.0, 1e-200, 1e-200),
    (0.0, 1e-300, 1e300, 1381.5510557964274),
    (0.0, 1e300, 1e-300, -1381.5510557964274),
  )

  axis = Axis { ..logged, shift }
  expect (axis.distance(from, to) / expected).is_near(1.0, 1e-15)
  expect (axis.distance(from, axis.moved(from, expected)) / expected).is_near(1.0, 1e-15)
}

// A region's ends are rounded outward by just one float, so it relies on this.
test "a move ends next to the right value, however coarse the floats are" (floats: u8, tenths: i8) {
  (axis, distance) = (Axis { ..logged, shift: each(0.0, 5e-324) }, F64(tenths) / 10.0)
  from = 5e-324 * (F64(floats) + 1.0)
  to = axis.moved(from, distance)
  expect axis.distance(from, to - 5e-324) <= distance <= axis.distance(from, to + 5e-324)
}

test "a move leads from any float to any other" (first: u8, second: u8) {
  // These run from the smallest float to nearly the largest.
  [from, to] = [first, second].map(step => F64.pow(2.0, 8.226 * F64(step) - 1074.0)) else return
  for (start, end) in [(from, to), (5e-324, to), (1.7e308, to)] {
    expect (logged.moved(start, logged.distance(start, end)) / end).is_near(1.0, 1e-12)
  }
}

test "the floor and all that's below it are infinitely far away" {
  (axis, below) = (Axis { ..logged, shift: 2.0 }, each(-2.0, -5.0, -F64.infinity()))
  expect axis.distance(1.0, below) == -F64.infinity()
  expect axis.distance(below, each(1.0, F64.infinity())) == F64.infinity()
  expect axis.moved(1.0, -1e9) == -2.0
}
