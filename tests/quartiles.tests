// When a sample's quartiles count as equal, so that both bandwidth rules go by the standard
// deviation alone.
import kde { Bandwidth, Options, Scale }
import random
import ./support/helpers { bandwidth_of, curve_of, ends_of, expect_close, grid, log_scales }
import ./support/plain { Plain }
import ./support/samples { hump }
import ./support/textbook

// Quartiles that are under a quarter of a step apart.

test "equal quartiles fall back on the standard deviation, even when the ranks are rounded" {
  count = each(1..40)
  values = List.filled(count, 0.0) + List.filled(2 * count + 1, 1.0) + List.filled(count, 2.0)
  weights: List<F64> = [F64(count), F64(2 * count + 1), F64(count)]
  expected =
    textbook.silverman_of_spread(textbook.unweighted_spread(values, 1.34), F64(values.size))
  expect bandwidth_of(values).is_near(expected, 1e-12)
  options = Options { weights, observations: values.size }
  expect bandwidth_of([0.0, 1.0, 2.0], options).is_near(expected, 1e-12)
}

test "quartiles that are just a quarter of a gap apart aren't equal, even as counts" {
  expected = textbook.silverman_of_spread(0.25 / 1.34, 4.0)
  expect bandwidth_of([0.0, 0.0, 0.0, 1.0]).is_near(expected, 1e-12)
  unit = each(1.0, 0.1, 0.7, 1e-5)
  options = Options { weights: [3.0 * unit, unit], observations: 4 }
  expect bandwidth_of([0.0, 1.0], options).is_near(expected, 1e-12)
}

test "weights never make needles of values that are a whole step apart" (seed: Int) {
  var rng = random.new(seed)
  values = List.filled_by(2 + rng.below(5), index => F64(index))
  var weights = values.map(_ => 0.5 + rng.float())
  weights[rng.below(values.size)] *= 1.0 + 9.0 * F64(values.size) * rng.float()

  // However an unweighted sample repeats such values, its spread is its standard deviation, or else
  // comes from quartiles that are at least a quarter of a step apart.
  observations = each(none, some(2), some(3), some(10))
  size = textbook.size_of(weights, observations)
  deviation = textbook.deviation(Plain { values, weights, bandwidth: 1.0 }, size)
  narrowest = textbook.silverman_of_spread(min(deviation, 0.25 / 1.34), size)
  expect bandwidth_of(values, Options { weights, observations }) >= 0.9999 * narrowest
}

test "moving one percent of the weight doesn't turn the bumps into needles" {
  ratings: List<F64> = [1.0, 2.0, 3.0, 4.0, 5.0]
  before = bandwidth_of(ratings, Options { weights: [2.0, 5.0, 5.0, 81.0, 7.0] })
  after = bandwidth_of(ratings, Options { weights: [2.0, 5.0, 6.0, 80.0, 7.0] })
  expect (after / before).is_near(1.0, 0.02)
}

// Light values, which make only part of a step. Importance sampling gives many that weigh next to
// nothing beside the others.

// Returns a first value, and then the whole numbers from 50 to 100.
fn values_from(first: F64) -> List<F64> { [first] + grid(50.0, 100.0, 50) }

fn weights_of(first: F64, light: F64, last: F64) -> List<F64> {
  [first] + List.filled(50, light) + [last]
}

test "light values don't part quartiles that count as equal" {
  options = Options { weights: weights_of(87.0, each(0.0, 1e-30, 1e-9), 13.0) }
  curve = curve_of(values_from(0.0), options)
  expect_close([curve.bandwidth], [37.2634])
  expect_close(ends_of(curve.highest_density_region(0.8)), [-56.4815, 64.6793])

  by_equation = curve_of(values_from(0.0), Options { ..options, bandwidth: :sheather_jones })
  expect_close([by_equation.bandwidth], [11.5134])
}

test "light values don't part equal quartiles from below, or on a log axis" {
  options = Options { weights: weights_of(87.0, each(0.0, 1e-30, 1e-9), 13.0) }
  negated = curve_of(values_from(0.0).map(value => -value), options)
  logged = curve_of(values_from(1.0), Options { ..options, scale: :log_axis })
  expect_close([negated.bandwidth, logged.bandwidth], [37.2634, 1.71604])
}

test "light values don't join quartiles that are apart" {
  options = Options { weights: weights_of(70.0, each(0.0, 1e-30, 1e-9), 30.0) }
  expect_close([bandwidth_of(values_from(0.0), options)], [20.4644])
}

// Returns ascending values, and their weights. One often has about enough to hold both quartiles.
fn lopsided(edit rng: random.Rng) -> (List<F64>, List<F64>) {
  values = List.filled_by(2 + rng.below(6), _ => rng.normal().exp()).sorted()
  unevenness = [0.0, 1.0, 5.0][rng.below(3)]
  var weights = values.map(_ => (unevenness * rng.normal()).exp())
  weights[rng.below(values.size)] = weights.sum() * (0.5 + 6.0 * rng.float())
  (values, weights)
}

test "any number of light values between the others leave the bandwidth alone" (seed: Int) {
  var rng = random.new(seed)
  (values, weights) = lopsided(edit rng)

  // They fill any part of the range, from a sliver beside one value to all of it.
  (from, to) = (values[rng.below(values.size)], values[rng.below(values.size)])
  reach = [1.0, rng.float(), 1e-6][rng.below(3)]
  added = List.filled_by([1, 30, 1000][rng.below(3)], _ => from + (to - from) * reach * rng.float())
  lightest = weights.min() else panic("expected a weight")
  light = lightest * F64.pow(10.0, -9.0 - 30.0 * rng.float()) / F64(added.size)

  // Light values can change what's a pile, which takes more than 10 observations.
  (bandwidth, observations) = each<(Bandwidth, Int?)>(
    (:silverman, none),
    (:silverman, some(2 + rng.below(100))),
    (:sheather_jones, some(2 + rng.below(9))),
  )

  options = Options { weights, bandwidth, observations, scale: Scale.all[rng.below(3)] }
  with_added = Options { ..options, weights: weights + added.map(_ => light * rng.float()) }
  expected = bandwidth_of(values, options)
  expect_close([bandwidth_of(values + added, with_added)], [expected], 1e-6)
}

test "a value counts in full from a thousandth of an observation" {
  // The upper quartile is 0.13 of the way along the first gap, and nearly as far along the second.
  (weight, are_apart) = each((5e-4, true), (4e-4, false))
  (values, weights) = ([0.0, 1.0, 2.0], [0.81, weight, 0.19 - weight])
  deviation = textbook.deviation(Plain { values, weights, bandwidth: 1.0 }, 2.0)
  spread = if are_apart { 0.259 / 1.34 } else { deviation }
  expect_close(
    [bandwidth_of(values, Options { weights })],
    [textbook.silverman_of_spread(spread, 2.0)],
  )
}

test "values that are fairly light count in part, as the textbook version has it" (seed: Int) {
  var rng = random.new(seed), (values, weights) = lopsided(edit rng)
  light = weights.sum() * F64.pow(10.0, -2.0 - 3.0 * rng.float())
  for _ in 0..rng.below(30) {
    values.push(rng.normal().exp())
    weights.push(light * rng.float())
  }

  observations = each(none, some(2), some(5))
  size = textbook.size_of(weights, observations)
  expected = textbook.silverman(Plain { values, weights, bandwidth: 1.0 }, size)
  chosen = bandwidth_of(values, Options { weights, observations })
  expect_close([chosen], [expected], 1e-9)
}

test "without weights no value is light, however few the observations" {
  // The upper quartile is 0.02, 0.0196, 0.0192 and so on of the way along each gap.
  values = List.filled(4325, 0.0) + grid(1.0, 675.0, 674)
  expected = textbook.silverman_of_spread(0.51 / 1.34, 2.0)
  expect_close([bandwidth_of(values, Options { observations: 2 })], [expected])
}

test "a value that stands for an observation isn't light, however large the other counts" {
  options = Options { weights: [1.0, 2_999_999.0, 1.0, 999_999.0], observations: 4_000_000 }
  expected = textbook.silverman_of_spread(0.25 / 1.34, 4e6)
  expect_close([bandwidth_of([-1.0, 0.0, 1.0, 2.0], options)], [expected])
}

// Quartiles that differ by a rounding error, as values that were meant to be equal often do.

test "quartiles that differ only by rounding count as equal" {
  (bandwidth, expected) = each((Bandwidth.silverman, 0.124272), (:sheather_jones, 0.0252656))
  values = [0.0, 1.0] + List.filled(5, 0.3) + List.filled(5, each(0.3, 0.1 + 0.2))
  expect_close([bandwidth_of(values, Options { bandwidth })], [expected])
}

test "intervals between logged times get the curve that they would if they were rounded" {
  steps =
    List.filled_by(1000, index => if index % 10 == 0 { F64(2 + index % 3) / 10.0 } else { 0.1 })
  var time = 0.0, intervals = List<F64>()
  for step in steps {
    intervals.push((time + step) - time)
    time += step
  }

  curve = curve_of(intervals, Options {})
  expect curve.bandwidth.is_near(bandwidth_of(steps), 1e-12)
  expect curve.modes().size == 4
}

test "quartiles still count if they're close beside only their size, or only the deviation" {
  values = each([0.0, 1.0, 2.0, 3.0, 100.0].map(x => x + 1e15), [0.0, 1.0, 2.0, 3.0, 1e100])
  expect bandwidth_of(values).is_near(0.973585, 1e-6)
}

test "a timestamp stored as 0 ruins a burst's bandwidth, and README.md's ways round it work" {
  burst = hump(1000).map(t => 1.7e9 + t / 5.0)
  expect_close([bandwidth_of(burst + [0.0])], [12_144_722.0])
  expect bandwidth_of(burst).is_near(0.074, 5e-4)

  moved = (burst + [0.0]).map(time => time - 1.7e9)
  expect_close([bandwidth_of(moved)], [0.0741235])
}

test "rounding errors in the middle of a sample change neither rule's bandwidth" (seed: Int) {
  var rng = random.new(seed)
  common = each(1.0, -1.0) * F64.pow(10.0, 400.0 * rng.float() - 200.0)

  // Ten copies are too few for a pile, and enough to hold both quartiles.
  others = List.filled_by(1 + rng.below(3), _ => common * (1.0 + rng.normal()))
  exact = others + List.filled(10, common)
  rounded = others + List.filled_by(10, _ => common * (1.0 + 1e-15 * rng.normal()))
  options = Options { bandwidth: each(Bandwidth.silverman, :sheather_jones) }
  ratio = bandwidth_of(rounded, options) / bandwidth_of(exact, options)
  expect ratio.is_near(1.0, 1e-6)
}

test "close quartiles count as equal just when they're under both thresholds" (seed: Int) {
  var rng = random.new(seed)
  center = each(1.0, -1.0) * F64.pow(10.0, 20.0 * rng.float() - 10.0)

  // Each of these is within a factor of 30 of where its threshold lies.
  width = center * F64.pow(10.0, 3.0 * rng.float() - 10.5)
  outlier = center + width * F64.pow(10.0, 3.0 * rng.float() + 5.0)
  values = List.filled_by(8 + rng.below(8), _ => center + width * rng.normal()) + [outlier]
  weights = values.map(_ => 1.0 + rng.float())
  observations = each(none, some(500))
  size = textbook.size_of(weights, observations)
  expected = textbook.silverman(Plain { values, weights, bandwidth: 1.0 }, size)
  chosen = bandwidth_of(values, Options { weights, observations })
  expect (chosen / expected).is_near(1.0, 1e-9)
}

test "a wild outlier next to a quartile doesn't make it count as large" {
  (wild, unit) = (each(1e100, -1e100), each(1.0, 0.1, 0.7))
  count = F64(each(1..30))
  options = Options {
    weights: [count * unit, 2.0 * count * unit, (count + 1.0) * unit],
    observations: (4.0 * count + 1.0).to_int(),
  }

  expected = textbook.silverman_of_spread(1.0 / 1.34, 4.0 * count + 1.0)
  expect bandwidth_of([wild, wild.sign(), 0.0], options).is_near(expected, 1e-9)
}

test "quartiles of u that differ only by rounding count as equal, in any unit" {
  (bandwidth, expected) = each((Bandwidth.silverman, 0.161827), (:sheather_jones, 0.0321191))
  values = [0.5, 2.0] + List.filled(5, 1.0) + List.filled(5, each(1.0, 1.0000000000000002))
  unit = each(1.0, 1e-200, 1e200)
  curve = curve_of(values.map(x => unit * x), Options { scale: each(log_scales), bandwidth })
  expect_close([curve.bandwidth], [expected])
}

test "close quartiles of u count as equal just when they're under both thresholds" {
  (gap, outlier, are_equal) =
    each((0.9e-9, 1.0, true), (1.1e-9, 1.0, false), (4e-10, 1e-3, true), (5e-10, 1e-3, false))
  logarithms = [-outlier, outlier] + List.filled(5, 0.0) + List.filled(5, gap)
  unit = each(1.0, 1e-200, 1e200)
  curve = curve_of(logarithms.map(u => unit * u.exp()), Options { scale: each(log_scales) })
  spread = if are_equal { outlier * F64.sqrt(2.0 / 11.0) } else { gap / 1.34 }
  expect_close([curve.bandwidth], [textbook.silverman_of_spread(spread, 12.0)])
}

test "close quartiles of u count as equal in the rest of a sample with piles too" {
  others = [0.5, 2.0] + List.filled(5, 1.0) + List.filled(200, 0.1) + List.filled(200, 10.0)
  options = Options { scale: each(log_scales), bandwidth: :sheather_jones }
  curve = curve_of(others + List.filled(5, 1.0000000000000002), options)
  expect_close([curve.bandwidth], [bandwidth_of(others + List.filled(5, 1.0), options)])
}
