import kde { Bandwidth, Options }
import random
import sim
import tasks
import ./support/helpers { curve_of, expect_close, grid, integral, unit_bumps }
import ./support/plain { Plain }
import ./support/samples { random_case }

test "the curve matches a plain sum of bumps" (seed: Int) {
  model = random_case(seed)
  curve = model.curve()
  margin = 10.0 * model.bandwidth
  for x in grid(-margin, 10.0 + margin, 100) + grid(-1.0, 12.0, 26) + model.values {
    expect curve.density(x) >= 0.0
    expect curve.density(x).is_near(model.density(x), 1e-12 / model.bandwidth)
    expect curve.cumulative(x).is_near(model.cumulative(x), 1e-12)
  }
}

test "the density integrates to one, and the cumulative probability is its integral" {
  curve = curve_of([0.0, 0.3, 1.0, 30.0], unit_bumps)
  expect integral(curve, -10.0, 40.0, 500).is_near(1.0, 1e-12)
  expect integral(curve, -10.0, 0.7, 1000).is_near(curve.cumulative(0.7), 1e-10)
}

test "an outlier whose bump falls between two floats keeps its share, and spoils nothing" {
  far = each(-1e300, 1e300)
  curve = curve_of([0.0, 1.0, far], Options { weights: [1.0, 1.0, 2.0], bandwidth: :fixed(1.0) })
  near = Plain { values: [0.0, 1.0], weights: [1.0, 1.0], bandwidth: 1.0 }
  expect curve.density(0.4).is_near(near.density(0.4) / 2.0, 1e-15)
  jump = curve.cumulative(far + 1e290) - curve.cumulative(far - 1e290)
  expect jump.is_near(0.5, 1e-15)
}

test "infinities and NaN can be asked about" {
  curve = curve_of([0.0, 1.0], unit_bumps)
  expect curve.density(F64.infinity()) == 0.0 and curve.density(-F64.infinity()) == 0.0
  expect curve.cumulative(F64.infinity()) == 1.0 and curve.cumulative(-F64.infinity()) == 0.0
  expect curve.density(F64.nan()).is_nan() and curve.cumulative(F64.nan()).is_nan()
}

test "a probability or a prominence outside 0 to 1 is the caller's bug" {
  curve = curve_of([0.0, 1.0], unit_bumps)
  share = each(-0.1, 1.5, F64.nan())
  sim.allow_panics(3)
  expect tasks.isolated(() => curve.quantile(share)) fails tasks.StopReport { .. }
  expect tasks.isolated(() => curve.highest_density_region(share)) fails tasks.StopReport { .. }
  expect tasks.isolated(() => curve.modes(share)) fails tasks.StopReport { .. }
}

test "one distinct value is a point mass, even when a bandwidth is given" {
  options = Options { weights: [1.0, 0.0, 2.0], bandwidth: :fixed(1.0) }
  expect kde.estimate([4.0, 7.0, 4.0], options) is :point_mass(value) and value == 4.0
}

test "two values that differ only by rounding aren't a point mass" {
  options = Options { bandwidth: each(Bandwidth.silverman, :sheather_jones) }
  expect kde.estimate([0.3, 0.1 + 0.2], options) is :smooth(_)
}

test "a bandwidth that can't make a curve is refused" {
  bad = Options { bandwidth: :fixed(each(0.0, -1.0, F64.nan(), F64.infinity())) }
  expect kde.estimate([0.0, 1.0], bad) fails :bad_bandwidth
  extreme = Options { bandwidth: :fixed(each(1e-310, 1e308)) }
  expect kde.estimate([0.0, 1.0], extreme) fails :scale_out_of_range
}

// Peaks count as equal within 1e-12, so a sum of millions has to be out by far less than that.
test "splitting a weight among thousands of values leaves the curve's shape alone" (seed: Int) {
  var rng = random.new(seed)
  (whole, pieces, spacing) = (random_case(seed), 5000 + rng.below(5000), each(0.0, 1e-24))

  // The pieces of a weight at 0 are tied, or else too close together for the curve to show it.
  weight = 100.0 * rng.float()
  split = Plain {
    ..whole,
    values: whole.values + List.filled_by(pieces, index => spacing * F64(index)),
    weights: whole.weights + List.filled(pieces, weight / F64(pieces)),
  }

  expected = Plain { ..whole, values: whole.values + [0.0], weights: whole.weights + [weight] }
  (curve, of_whole) = (split.curve(), expected.curve())
  (peak, expected_peak) = (curve.density(0.0), of_whole.density(0.0))
  for x in [1.0, 8.5] {
    expect_close([curve.density(x) / peak], [of_whole.density(x) / expected_peak], 1e-14)
  }
}
