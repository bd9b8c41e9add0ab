test "a smooth root is found in a few steps, from either side" {
  sign = each(1.0, -1.0)
  var calls = 0
  (below, above) = narrow(0.0, sign * 2.0, 1e-12, x => {
    calls += 1
    x * x - 2.0
  })

  expect below * below < 2.0 <= above * above and (above - below).abs() <= 1e-12
  expect calls <= 15
}

test "a jump is cornered between neighboring floats, even a jump to infinity" {
  top = each(1e-300, 1.0, F64.infinity())
  ends = narrow(0.0, 1.0, 0.0, x => if x < 0.3 { -1.0 } else { top })
  expect ends == (F64.nextafter(0.3, 0.0), 0.3)
}

test "a flat stretch at zero is entered at its near end" {
  (below, above) = narrow(0.0, 9.0, 1e-9, x => min(x - 1.0, 0.0))
  expect below < 1.0 <= above <= 1.0 + 1e-9
}

test "a root that misleads the secant takes at most four times as many steps as bisection" {
  var calls = 0
  (below, above) = narrow(0.0, 1.0, 1e-9, x => {
    calls += 1
    if x < 0.3 { -1e-100 } else { 1e100 }
  })

  expect below < 0.3 <= above and above - below <= 1e-9
  expect calls <= 2 + 4 * 30
}
