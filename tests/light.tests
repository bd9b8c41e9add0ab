// Importance sampling gives many values that weigh next to nothing beside the others.
import kde { Bandwidth, Options, Scale }
import random
import ./support/helpers { bandwidth_of, curve_of, ends_of, expect_close, grid }
import ./support/plain { Plain }
import ./support/textbook

// Returns a first value, and then the whole numbers from 50 to 100.
fn values_from(first: F64) -> List<F64> { [first] + grid(50.0, 100.0, 50) }

fn weights_of(first: F64, light: F64, last: F64) -> List<F64> {
  [first] + List.filled(50, light) + [last]
}

test "light values don't part quartiles that count as equal" {
  options = Options { weights: weights_of(87.0, each(0.0, 1e-30, 1e-9), 13.0) }
  curve = curve_of(values_from(0.0), options)
  expect_close([curve.bandwidth], [37.2634])
  expect_close(ends_of(curve.highest_density_region(0.8)), [-56.4815, 64.6793])

  by_equation = curve_of(values_from(0.0), Options { ..options, bandwidth: :sheather_jones })
  expect_close([by_equation.bandwidth], [11.5134])
}

test "light values don't part them from below, or on a log axis" {
  options = Options { weights: weights_of(87.0, each(0.0, 1e-30, 1e-9), 13.0) }
  negated = curve_of(values_from(0.0).map(value => -value), options)
  logged = curve_of(values_from(1.0), Options { ..options, scale: :log_axis })
  expect_close([negated.bandwidth, logged.bandwidth], [37.2634, 1.71604])
}

test "light values don't join quartiles that are apart" {
  options = Options { weights: weights_of(70.0, each(0.0, 1e-30, 1e-9), 30.0) }
  expect_close([bandwidth_of(values_from(0.0), options)], [20.4644])
}

// Returns ascending values, and their weights. One often has about enough to hold both quartiles.
fn lopsided(edit rng: random.Rng) -> (List<F64>, List<F64>) {
  values = List.filled_by(2 + rng.below(6), _ => rng.normal().exp()).sorted()
  unevenness = [0.0, 1.0, 5.0][rng.below(3)]
  var weights = values.map(_ => (unevenness * rng.normal()).exp())
  weights[rng.below(values.size)] = weights.sum() * (0.5 + 6.0 * rng.float())
  (values, weights)
}

test "any number of light values between the others leave the bandwidth alone" (seed: Int) {
  var rng = random.new(seed)
  (values, weights) = lopsided(edit rng)

  // They fill any part of the range, from a sliver beside one value to all of it.
  (from, to) = (values[rng.below(values.size)], values[rng.below(values.size)])
  reach = [1.0, rng.float(), 1e-6][rng.below(3)]
  added = List.filled_by([1, 30, 1000][rng.below(3)], _ => from + (to - from) * reach * rng.float())
  lightest = weights.min() else panic("expected a weight")
  light = lightest * F64.pow(10.0, -9.0 - 30.0 * rng.float()) / F64(added.size)

  // Light values can change what's a pile, which takes more than 10 observations.
  (bandwidth, observations) = each<(Bandwidth, Int?)>(
    (:silverman, none),
    (:silverman, some(2 + rng.below(100))),
    (:sheather_jones, some(2 + rng.below(9))),
  )

  options = Options { weights, bandwidth, observations, scale: Scale.all[rng.below(3)] }
  with_added = Options { ..options, weights: weights + added.map(_ => light * rng.float()) }
  expected = bandwidth_of(values, options)
  expect_close([bandwidth_of(values + added, with_added)], [expected], 1e-6)
}

test "a value counts in full from a thousandth of an observation" {
  // The upper quartile is 0.13 of the way along the first gap, and nearly as far along the second.
  (weight, are_apart) = each((5e-4, true), (4e-4, false))
  (values, weights) = ([0.0, 1.0, 2.0], [0.81, weight, 0.19 - weight])
  deviation = textbook.deviation(Plain { values, weights, bandwidth: 1.0 }, 2.0)
  spread = if are_apart { 0.259 / 1.34 } else { deviation }
  expect_close(
    [bandwidth_of(values, Options { weights })],
    [textbook.silverman_of_spread(spread, 2.0)],
  )
}

test "values that are fairly light count in part, as the textbook version has it" (seed: Int) {
  var rng = random.new(seed), (values, weights) = lopsided(edit rng)
  light = weights.sum() * F64.pow(10.0, -2.0 - 3.0 * rng.float())
  for _ in 0..rng.below(30) {
    values.push(rng.normal().exp())
    weights.push(light * rng.float())
  }

  observations = each(none, some(2), some(5))
  size = textbook.size_of(weights, observations)
  expected = textbook.silverman(Plain { values, weights, bandwidth: 1.0 }, size)
  chosen = bandwidth_of(values, Options { weights, observations })
  expect_close([chosen], [expected], 1e-9)
}

test "without weights no value is light, however few the observations" {
  // The upper quartile is 0.02, 0.0196, 0.0192 and so on of the way along each gap.
  values = List.filled(4325, 0.0) + grid(1.0, 675.0, 674)
  expected = textbook.silverman_of_spread(0.51 / 1.34, 2.0)
  expect_close([bandwidth_of(values, Options { observations: 2 })], [expected])
}

test "nor is one that stands for an observation, however large the other counts" {
  options = Options { weights: [1.0, 2_999_999.0, 1.0, 999_999.0], observations: 4_000_000 }
  expected = textbook.silverman_of_spread(0.25 / 1.34, 4e6)
  expect_close([bandwidth_of([-1.0, 0.0, 1.0, 2.0], options)], [expected])
}
