// Values that were meant to be equal often differ by a rounding error.
import kde { Bandwidth, Options }
import ./plain { curve_of }

test "quartiles that differ only by rounding count as equal" {
  (bandwidth, expected) = each((Bandwidth.silverman, 0.124272), (:sheather_jones, 0.0252656))
  values = [0.0, 1.0] + List.filled(5, 0.3) + List.filled(5, each(0.3, 0.1 + 0.2))
  expect curve_of(values, Options { bandwidth }).bandwidth.is_near(expected, 1e-5 * expected)
}

test "intervals between logged times get the curve that they would if they were rounded" {
  steps =
    List.filled_by(1000, index => if index % 10 == 0 { F64(2 + index % 3) / 10.0 } else { 0.1 })
  var time = 0.0, intervals = List<F64>()
  for step in steps {
    intervals.push((time + step) - time)
    time += step
  }

  curve = curve_of(intervals, Options {})
  expect curve.bandwidth.is_near(curve_of(steps, Options {}).bandwidth, 1e-12)
  expect curve.modes().size == 4
}

test "quartiles still count if they're close beside only their size, or only the deviation" {
  values = each([0.0, 1.0, 2.0, 3.0, 100.0].map(x => x + 1e15), [0.0, 1.0, 2.0, 3.0, 1e100])
  expect curve_of(values, Options {}).bandwidth.is_near(0.973585, 1e-6)
}

test "two values that differ only by rounding aren't a point mass" {
  options = Options { bandwidth: each(Bandwidth.silverman, :sheather_jones) }
  expect kde.estimate([0.3, 0.1 + 0.2], options) is :smooth(_)
}
