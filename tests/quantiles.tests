import kde { Options }
import ./support/checks { expect_quantiles }
import ./support/helpers { curve_of, expect_close, grid, unit_bumps }
import ./support/samples { random_case }

test "quantiles allow for weights and a limit" {
  curve = curve_of([0.0, 10.0], Options { ..unit_bumps, weights: [3.0, 1.0], lower: 0.0 })
  quantiles = [0.0, 0.375, 0.5, 0.875, 0.99].map(probability => curve.quantile(probability))
  expect_close(quantiles, [0.0, 0.674490, 0.967422, 10.0, 11.7507])
}

test "a quantile has its probability below it, by a plain sum of bumps" (seed: Int) {
  model = random_case(seed)
  curve = model.curve()
  probabilities = grid(0.0, 1.0, 16) + [1e-8, 1.0 - 1e-8]
  expect_quantiles(curve, probabilities)
  for probability in probabilities {
    expect model.cumulative(curve.quantile(probability)).is_near(probability, 1e-12)
  }
}

test "probabilities that are neighboring floats get quantiles in order" (seed: Int) {
  first = F64.ordered_bits(each(1e-16, 0.3, 1.0 - 4e-15))
  neighbors = List.filled_by(30, step => F64.from_ordered_bits(first + u64(step)))
  expect_quantiles(random_case(seed).curve(), neighbors)
}

test "a quantile between two clusters is in their gap" {
  expect 7.0 < curve_of([0.0, 100.0], unit_bumps).quantile(0.5) < 93.0
}

test "where a bump falls between floats, a quantile is the first that reaches its probability" {
  curve = curve_of([0.0, 1e300], unit_bumps)
  expect curve.quantile(each(0.51, 0.74)) == 1e300
  expect curve.quantile(each(0.76, 1.0)) == F64.nextafter(1e300, F64.infinity())
}

test "the outer quantiles are the whole region's ends, however light the outer values are" {
  light = each(1.0, 1e-30, 1e-310, 1e-323, 5e-324)
  curve = curve_of([-100.0, 0.0, 100.0], Options { ..unit_bumps, weights: [light, 1.0, light] })
  expect_quantiles(curve, [5e-324, 1e-300, 1.0 - 1e-16])
}

test "a probability that's reached by a value too light for any region gets the lowest quantile" {
  curve = curve_of([0.0, 1e300], Options { ..unit_bumps, weights: [5e-324, 1.0] })
  expect_quantiles(curve, [5e-324])
}
