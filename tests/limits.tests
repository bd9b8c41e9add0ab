import kde { Options }
import ./support/helpers { curve_of, grid, integral }

test "the density stops dead at a limit, where reflection doubles it" {
  free = curve_of([0.2, 1.0], Options { bandwidth: :fixed(0.5) })
  curve = curve_of([0.2, 1.0], Options { lower: 0.0, bandwidth: :fixed(0.5) })
  expect curve.density(0.0).is_near(2.0 * free.density(0.0), 1e-14)
  expect curve.density(-5e-324) == 0.0 and curve.cumulative(0.0) == 0.0
  expect integral(curve, 0.0, 6.0, 500).is_near(1.0, 1e-12)
}

test "nothing leaks past two limits, however wide the bumps are" {
  width = each(0.01, 0.1, 0.5, 1.0, 2.9, 3.1, 1e6, F64.max_value())
  curve =
    curve_of([0.0, 0.1, 0.8, 1.0], Options { lower: 0.0, upper: 1.0, bandwidth: :fixed(width) })
  expect curve.bandwidth == width
  expect integral(curve, 0.0, 1.0, 200).is_near(1.0, 1e-12)
  expect curve.density(1.0 + F64.epsilon()) == 0.0 and curve.cumulative(1.0) == 1.0
}

test "an evenly spread sample stays flat right up to its limits" {
  values = grid(0.005, 0.995, 99)
  curve = curve_of(values, Options { lower: 0.0, upper: 1.0, bandwidth: :fixed(0.05) })
  expect grid(0.0, 1.0, 37).all(x => curve.density(x).is_near(1.0, 1e-12))
}

test "limits that are too far away to matter change nothing" {
  far = F64.max_value()
  curve = curve_of([0.0, 1.0], Options { lower: -far, upper: far, bandwidth: :fixed(1e-3) })
  expect curve.density(1.0)
    == curve_of([0.0, 1.0], Options { bandwidth: :fixed(1e-3) }).density(1.0)
}

test "a value past a limit is refused, and equal limits leave a point mass" {
  options = Options { lower: 2.0, upper: 2.0, bandwidth: :fixed(1.0) }
  expect kde.estimate([2.0, 3.0], options) fails :outside_limits(1)
  expect kde.estimate([2.0, 2.0], options) is :point_mass(_)
}
