// Checks the rules on input from the ends of the floats' range, where a plain sum is no guide.
import kde { Bandwidth, Curve, Options }
import random
import ./plain { curve_of }
import ./quantiles { expect_quantiles }

const awkward: List<F64> = [
  0.0, 5e-324, 1e-310, 3e-308, 1e-300, 1e-17, 0.3, 0.30000000000000004, 1.0, 1.0000000000000002,
  2.0, 1e15, 1000000000000000.125, 1e16, 1e300, 1e307, 1.7e308, 1.7976931348623157e308,
]

fn expect_rules(curve: Curve, values: [F64], probability: F64) {
  expect curve.bandwidth > 0.0 and curve.bandwidth.is_finite()

  var below = 0.0
  for x in (values + curve.points().map(point => point.x)).sorted() {
    expect curve.lower <= x <= curve.upper and x.is_finite()
    expect curve.density(x) >= 0.0 and curve.density(x).is_finite()
    expect below - 1e-13 <= curve.cumulative(x) <= 1.0
    below = curve.cumulative(x)
  }

  modes = curve.modes()
  expect modes.any(mode => mode.prominence == 1.0)
  expect modes.map(mode => mode.x).is_sorted()
  expect modes.all(mode => curve.lower <= mode.x <= curve.upper and mode.density.is_finite())

  var held = 0.0, previous_high = -F64.infinity()
  for interval in curve.highest_density_region(probability).intervals {
    expect previous_high < interval.low and curve.lower <= interval.low
    expect interval.high <= curve.upper and interval.high.is_finite()
    held += curve.cumulative(interval.high) - curve.cumulative(interval.low)
    previous_high = interval.high
  }

  expect held >= probability - 1e-9
  expect_quantiles(curve, [5e-324, 0.25, probability, 1.0 - 1e-16])
}

fn pick(edit rng: random.Rng) -> F64 { awkward[rng.below(awkward.size)] }

test "awkward values, weights, limits and bandwidths keep the rules" (seed: Int) {
  var rng = random.new(seed)
  values =
    List.filled_by(2 + rng.below(5), _ => pick(edit rng) * if rng.chance(0.3) { -1.0 } else { 1.0 })
  sorted = values.sorted()
  options = Options {
    weights: if rng.chance(0.5) { values.map(_ => max(pick(edit rng), 5e-324)) } else { none },
    lower: if rng.chance(0.5) { sorted[0] - pick(edit rng) } else { -F64.infinity() },
    upper: if rng.chance(0.5) { sorted[values.size - 1] + pick(edit rng) } else { F64.infinity() },
    bandwidth: each(Bandwidth.silverman, :sheather_jones, :fixed(max(pick(edit rng), 5e-324))),
    observations: [none, none, some(2), some(Int.max_value())][rng.below(4)],
  }

  estimate = kde.estimate(values, options) catch :scale_out_of_range { return }
  match estimate {
    :point_mass(value) => expect values.all(other => other == value)
    :smooth(curve) =>
      expect_rules(curve, values, [1e-300, 0.5, 0.9, 1.0 - 1e-16, 1.0][rng.below(5)])
  }
}

test "any floats at all are refused, or keep the rules" (values: List<F64>, options: Options) {
  // Most drawn shifts are refused, so the rest is also tried without one.
  (scale, shift) =
    each((options.scale, options.shift), (options.scale, 0.0), (kde.Scale.plain, 0.0))
  estimate = kde.estimate(values, Options { ..options, scale, shift }) catch _ { return }
  if estimate is :smooth(curve) { expect_rules(curve, values, 0.9) }
}

test "a bump on the last float needs a limit, or its region and its chart would reach infinity" {
  last = each(F64.max_value(), -F64.max_value())
  options = Options { bandwidth: :fixed(1.0) }
  expect kde.estimate([0.0, last], options) fails :scale_out_of_range

  limited = Options { ..options, lower: -last.abs(), upper: last.abs() }
  expect_rules(curve_of([0.0, last], limited), [0.0, last], 0.9)
  expect_rules(curve_of([0.0, last.nextafter(0.0)], options), [0.0, last], 0.9)
}

test "a curve is refused for its width only if its ends are too far apart for a float" {
  values: List<F64> = [0.0, 1.0]
  expect_rules(curve_of(values, Options { bandwidth: :fixed(9.9e306) }), values, 0.9)
  expect kde.estimate(values, Options { bandwidth: :fixed(1e307) }) fails :scale_out_of_range

  high: List<F64> = [1e308, 1.1e308]
  expect_rules(curve_of(high, Options {}), high, 0.9)
}

// Timestamps and prices are like this. The floats may be as coarse as the bumps are wide.
test "a small spread far from zero gets a curve that keeps the rules" (seed: Int) {
  var rng = random.new(seed)
  offset = [1.0, -1e9, 1e15, 1e-200, 1e300][rng.below(5)]
  scale = offset.abs() * F64.pow(10.0, -15.0 * rng.float())
  values = ([-1.0, 1.0] + List.filled_by(rng.below(8), _ => rng.normal()))
    .map(value => offset + scale * value)
    .sorted()

  gaps = [F64.infinity(), 0.0, 1e-9, 0.5, 9.0 * rng.float()]
  unevenness = [0.0, 1.0, 10.0][rng.below(3)]
  curve = curve_of(values, Options {
    weights: values.map(_ => (unevenness * rng.normal()).exp()),
    lower: values[0] - scale * gaps[rng.below(5)],
    upper: values[values.size - 1] + scale * gaps[rng.below(5)],
    bandwidth: [Bandwidth.silverman, :sheather_jones, :fixed(scale / 18.0)][rng.below(3)],
  })

  expect_rules(curve, values, rng.float())
}
