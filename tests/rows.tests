// In a long row of overlapping bumps, the last is very many bandwidths from the first. A curve has
// to be as accurate there as anywhere, or rounding would add modes, break ties and shrink regions.
import kde { Curve, Options, Scale }
import random
import ./support/helpers { curve_of, ends_of, expect_close, grid }
import ./support/samples { random_case }

// Samples are this small so that on a log scale, a whole row fits between -1 and 0.
const unit = 1e-5

// Returns a sample's curve, and its curve when a row of values with no weight to speak of leads up
// to it from below.
fn alone_and_after_row(seed: Int, scale: Scale) -> (Curve, Curve) {
  var rng = random.new(seed)
  (drawn, width) = (random_case(seed), unit * (0.5 + rng.float()))
  values = drawn.values.map(value => unit * value)
  row = List.filled_by(2000, index => -width * (12.0 * F64(index) + rng.float()))
  options = Options {
    weights: drawn.weights,
    upper: unit * drawn.upper,
    bandwidth: :fixed(width),
    scale,
    shift: if scale == :plain { 0.0 } else { 1.0 },
  }

  weights = drawn.weights + row.map(_ => 1e-30)
  (curve_of(values, options), curve_of(values + row, Options { ..options, weights }))
}

test "a long row before a sample changes no density or probability" (seed: Int) {
  (alone, after_row) = alone_and_after_row(seed, each(Scale.all))
  for x in grid(-2.0 * unit, 13.0 * unit, 50) {
    expect after_row.density(x).is_near(alone.density(x), 1e-14 / alone.bandwidth)
    expect after_row.cumulative(x).is_near(alone.cumulative(x), 1e-14)
  }
}

test "a long row before a sample changes no mode or region" {
  (alone, after_row) = alone_and_after_row(each(0..3), each(Scale.all))
  (expected, modes) = (alone.modes(), after_row.modes())
  expect_close(modes.map(mode => mode.density), expected.map(mode => mode.density), 1e-14)
  expect_close(modes.map(mode => mode.x), expected.map(mode => mode.x), 1e-10)

  region = after_row.highest_density_region(0.5)
  expect region.probability.is_near(0.5, 1e-14)
  expect_close(ends_of(region), ends_of(alone.highest_density_region(0.5)), 1e-10)
}
