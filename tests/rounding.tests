// Values that were meant to be equal often differ by a rounding error.
import kde { Bandwidth, Options }
import random
import ./support/helpers { bandwidth_of, curve_of, expect_close }
import ./support/plain { Plain }
import ./support/samples { hump }
import ./support/textbook

test "quartiles that differ only by rounding count as equal" {
  (bandwidth, expected) = each((Bandwidth.silverman, 0.124272), (:sheather_jones, 0.0252656))
  values = [0.0, 1.0] + List.filled(5, 0.3) + List.filled(5, each(0.3, 0.1 + 0.2))
  expect_close([bandwidth_of(values, Options { bandwidth })], [expected])
}

test "intervals between logged times get the curve that they would if they were rounded" {
  steps =
    List.filled_by(1000, index => if index % 10 == 0 { F64(2 + index % 3) / 10.0 } else { 0.1 })
  var time = 0.0, intervals = List<F64>()
  for step in steps {
    intervals.push((time + step) - time)
    time += step
  }

  curve = curve_of(intervals, Options {})
  expect curve.bandwidth.is_near(bandwidth_of(steps), 1e-12)
  expect curve.modes().size == 4
}

test "quartiles still count if they're close beside only their size, or only the deviation" {
  values = each([0.0, 1.0, 2.0, 3.0, 100.0].map(x => x + 1e15), [0.0, 1.0, 2.0, 3.0, 1e100])
  expect bandwidth_of(values).is_near(0.973585, 1e-6)
}

test "a timestamp stored as 0 ruins a burst's bandwidth, and README.md's ways round it work" {
  burst = hump(1000).map(t => 1.7e9 + t / 5.0)
  expect_close([bandwidth_of(burst + [0.0])], [12_144_722.0])
  expect bandwidth_of(burst).is_near(0.074, 5e-4)

  moved = (burst + [0.0]).map(time => time - 1.7e9)
  expect_close([bandwidth_of(moved)], [0.0741235])
}

test "two values that differ only by rounding aren't a point mass" {
  options = Options { bandwidth: each(Bandwidth.silverman, :sheather_jones) }
  expect kde.estimate([0.3, 0.1 + 0.2], options) is :smooth(_)
}

test "rounding errors in the middle of a sample change neither rule's bandwidth" (seed: Int) {
  var rng = random.new(seed)
  common = each(1.0, -1.0) * F64.pow(10.0, 400.0 * rng.float() - 200.0)

  // Ten copies are too few for a pile, and enough to hold both quartiles.
  others = List.filled_by(1 + rng.below(3), _ => common * (1.0 + rng.normal()))
  exact = others + List.filled(10, common)
  rounded = others + List.filled_by(10, _ => common * (1.0 + 1e-15 * rng.normal()))
  options = Options { bandwidth: each(Bandwidth.silverman, :sheather_jones) }
  ratio = bandwidth_of(rounded, options) / bandwidth_of(exact, options)
  expect ratio.is_near(1.0, 1e-6)
}

test "close quartiles count as equal just when they're under both thresholds" (seed: Int) {
  var rng = random.new(seed)
  center = each(1.0, -1.0) * F64.pow(10.0, 20.0 * rng.float() - 10.0)

  // Each of these is within a factor of 30 of where its threshold lies.
  width = center * F64.pow(10.0, 3.0 * rng.float() - 10.5)
  outlier = center + width * F64.pow(10.0, 3.0 * rng.float() + 5.0)
  values = List.filled_by(8 + rng.below(8), _ => center + width * rng.normal()) + [outlier]
  weights = values.map(_ => 1.0 + rng.float())
  observations = each(none, some(500))
  size = textbook.size_of(weights, observations)
  expected = textbook.silverman(Plain { values, weights, bandwidth: 1.0 }, size)
  chosen = bandwidth_of(values, Options { weights, observations })
  expect (chosen / expected).is_near(1.0, 1e-9)
}

test "a wild outlier next to a quartile doesn't make it count as large" {
  (wild, unit) = (each(1e100, -1e100), each(1.0, 0.1, 0.7))
  count = F64(each(1..30))
  options = Options {
    weights: [count * unit, 2.0 * count * unit, (count + 1.0) * unit],
    observations: (4.0 * count + 1.0).to_int(),
  }

  expected = textbook.silverman_of_spread(1.0 / 1.34, 4.0 * count + 1.0)
  expect bandwidth_of([wild, wild.sign(), 0.0], options).is_near(expected, 1e-9)
}

test "a fixed width of half the step smooths values that were rounded to whole steps" {
  var rng = random.new(1)
  heights = List.filled_by(100_000, _ => (67.0 + 3.0 * rng.normal()).round())
  expect curve_of(heights, Options {}).modes(0.05).size > 10
  expect curve_of(heights, Options { bandwidth: :fixed(0.5) }).modes(0.05).size == 1
}
