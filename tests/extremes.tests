// Checks the rules on input from the ends of the floats' range, where a plain sum is no guide.
import kde { Bandwidth, Curve, Options, Scale }
import random
import ./support/checks { expect_quantiles, expect_round_ends }
import ./support/helpers { curve_of, ends_of, expect_close, held_in, log_scales, unit_bumps }

const awkward: List<F64> = [
  0.0, 5e-324, 1e-310, 3e-308, 1e-300, 1e-17, 0.3, 0.30000000000000004, 1.0, 1.0000000000000002,
  2.0, 1e15, 1000000000000000.125, 1e16, 1e300, 1e307, 1.7e308, 1.7976931348623157e308,
]

fn expect_rules(curve: Curve, values: [F64], probability: F64) {
  expect curve.bandwidth > 0.0 and curve.bandwidth.is_finite()

  var below = 0.0
  for x in (values + curve.points().map(point => point.x)).sorted() {
    expect curve.lower <= x <= curve.upper and x.is_finite() and x > curve.floor
    expect curve.density(x) >= 0.0 and curve.density(x).is_finite()
    expect below - 1e-13 <= curve.cumulative(x) <= 1.0
    below = curve.cumulative(x)
  }

  modes = curve.modes()
  expect modes.any(mode => mode.prominence == 1.0)
  expect modes.map(mode => mode.x).is_sorted()
  expect modes.all(mode => curve.lower <= mode.x <= curve.upper and mode.density.is_finite())

  region = curve.highest_density_region(probability)
  var previous_high = -F64.infinity()
  for interval in region.intervals {
    expect previous_high < interval.low and curve.lower <= interval.low
    expect interval.high <= curve.upper and interval.high.is_finite()
    previous_high = interval.high
  }

  expect held_in(region, x => curve.cumulative(x)) >= probability - 1e-9
  for places in [-15, 0, 15] { expect_round_ends(curve, probability, places) }
  expect_quantiles(curve, [5e-324, 0.25, probability, 1.0 - 1e-16])
}

fn pick(edit rng: random.Rng) -> F64 { awkward[rng.below(awkward.size)] }

// Tries some values with awkward weights, limits and observations, and each kind of bandwidth.
fn try_awkward_options(edit rng: random.Rng, values: [F64], base: Options) {
  sorted = values.sorted()
  options = Options {
    ..base,
    weights: if rng.chance(0.5) { values.map(_ => max(pick(edit rng), 5e-324)) } else { none },
    lower: if rng.chance(0.5) { sorted[0] - pick(edit rng) } else { -F64.infinity() },
    upper: if rng.chance(0.5) { sorted[values.size - 1] + pick(edit rng) } else { F64.infinity() },
    bandwidth: each(Bandwidth.silverman, :sheather_jones, :fixed(max(pick(edit rng), 5e-324))),
    observations: [none, none, some(2), some(Int.max_value())][rng.below(4)],
  }

  estimate = kde.estimate(values, options) catch :scale_out_of_range { return }
  match estimate {
    :point_mass(value) => expect values.all(other => other == value)
    :smooth(curve) => {
      expect values.any(value => value != values[0])
      expect_rules(curve, values, [1e-300, 0.5, 0.9, 1.0 - 1e-16, 1.0][rng.below(5)])
    }
  }
}

test "awkward values, weights, limits and bandwidths keep the rules" (seed: Int) {
  var rng = random.new(seed)
  values =
    List.filled_by(2 + rng.below(5), _ => pick(edit rng) * if rng.chance(0.3) { -1.0 } else { 1.0 })
  try_awkward_options(edit rng, values, Options {})
}

test "awkward input keeps the rules on a log scale" (seed: Int) {
  var rng = random.new(seed)
  shift = if rng.chance(0.5) { pick(edit rng) } else { 0.0 }
  values = List.filled_by(2 + rng.below(3), _ => {
    size = max(pick(edit rng), 5e-324)
    if size < shift and rng.chance(0.3) { -size } else { size }
  })

  try_awkward_options(edit rng, values, Options { scale: each(log_scales), shift })
}

test "any floats at all are refused, or keep the rules" (values: List<F64>, options: Options) {
  // Most drawn options are refused, so the values are also tried with fewer of them.
  tried = each(
    options,
    Options { ..options, scale: :plain, shift: 0.0 },
    Options { bandwidth: options.bandwidth },
    Options { bandwidth: options.bandwidth, scale: options.scale, shift: options.shift.abs() },
  )

  estimate = kde.estimate(values, tried) catch _ { return }
  if estimate is :smooth(curve) { expect_rules(curve, values, 0.9) }
}

test "a bump on the last float needs a limit, or its region and its chart would reach infinity" {
  last = each(F64.max_value(), -F64.max_value())
  options = unit_bumps
  expect kde.estimate([0.0, last], options) fails :scale_out_of_range

  limited = Options { ..options, lower: -last.abs(), upper: last.abs() }
  expect_rules(curve_of([0.0, last], limited), [0.0, last], 0.9)
  expect_rules(curve_of([0.0, last.nextafter(0.0)], options), [0.0, last], 0.9)
}

test "a curve is refused for its width only if its ends are too far apart for a float" {
  values: List<F64> = [0.0, 1.0]
  expect_rules(curve_of(values, Options { bandwidth: :fixed(9.9e306) }), values, 0.9)
  expect kde.estimate(values, Options { bandwidth: :fixed(1e307) }) fails :scale_out_of_range

  high: List<F64> = [1e308, 1.1e308]
  expect_rules(curve_of(high, Options {}), high, 0.9)
}

test "a weight that underflows beside the other adds no spread, but its value is distinct" {
  (values, options) = ([0.0, 1.0], Options { weights: [1e300, 1e-300] })
  by_rule = Options { ..options, bandwidth: each(Bandwidth.silverman, :sheather_jones) }
  expect kde.estimate(values, by_rule) fails :scale_out_of_range

  curve = curve_of(values, Options { ..options, bandwidth: :fixed(1.0) })
  [mode] = curve.modes() else panic("expected one mode")
  expect mode.x.is_near(0.0, 1e-9)
  expect_close(ends_of(curve.highest_density_region(0.95)), [-1.95996, 1.95996])
}

// Tries a few values that are about `spread` from `center`, with limits near them or none.
// Timestamps and prices are like this. The floats may be as coarse as the bumps are wide.
fn try_small_spread(
  edit rng: random.Rng,
  center: F64,
  spread: F64,
  unevenness: F64,
  base: Options,
) {
  values = ([-1.0, 1.0] + List.filled_by(rng.below(8), _ => rng.normal()))
    .map(value => center + spread * value)
    .sorted()

  gaps = [F64.infinity(), 0.0, 1e-9, 0.5, 9.0 * rng.float()]
  along_axis = if base.scale == :plain { spread } else { spread / (center + base.shift) }
  curve = curve_of(values, Options {
    ..base,
    weights: values.map(_ => (unevenness * rng.normal()).exp()),
    lower: values[0] - spread * gaps[rng.below(5)],
    upper: values[values.size - 1] + spread * gaps[rng.below(5)],
    bandwidth: [Bandwidth.silverman, :sheather_jones, :fixed(along_axis / 18.0)][rng.below(3)],
  })

  expect_rules(curve, values, rng.float())
}

test "a small spread far from zero gets a curve that keeps the rules" (seed: Int) {
  var rng = random.new(seed)
  center = [1.0, -1e9, 1e15, 1e-200, 1e300][rng.below(5)]
  spread = center.abs() * F64.pow(10.0, -15.0 * rng.float())
  unevenness = [0.0, 1.0, 10.0][rng.below(3)]
  try_small_spread(edit rng, center, spread, unevenness, Options {})
}

test "a small spread gets a curve that keeps the rules on a log scale" (seed: Int) {
  var rng = random.new(seed)
  size = [1.0, 1e9, 1e15, 1e-200, 1e300][rng.below(5)]
  shift = size * [0.0, 1.0, 1.5][rng.below(3)]
  spread = size * F64.pow(10.0, -2.0 - 13.0 * rng.float())
  try_small_spread(edit rng, size - shift, spread, 1.0, Options { scale: each(log_scales), shift })
}

test "a sample among the smallest floats has its region on a log axis" {
  options = Options { scale: :log_axis, lower: 0.0, shift: 5e-324 }
  pair: List<F64> = [0.0, 2e-323]
  expect_rules(curve_of(pair, Options { ..options, bandwidth: :fixed(1.0) }), pair, 0.95)

  piled: List<F64> = [0.0, 0.0, 0.0, 0.0, 2.3e-308]
  expect_rules(curve_of(piled, Options { ..options, upper: 4.6e-308 }), piled, 0.95)
}

// The floats are coarse near the smallest ones, just above -shift, and beside very narrow bumps.
test "a curve has every region, however few floats lie under its bumps" (seed: Int) {
  var rng = random.new(seed)
  base = [0.0, 5e-324 * F64(rng.below(50)), pick(edit rng)][rng.below(3)]
  (scale, spacing) = (each(Scale.all), base.nextafter(F64.infinity()) - base)
  shift = if scale == :plain { 0.0 } else { [0.0, spacing, base][rng.below(3)] }
  first = if rng.chance(0.5) { base } else { spacing - shift }
  count = F64.pow(10.0, [1.0, 3.0, 17.0][rng.below(3)])
  values =
    [first] + List.filled_by(1 + rng.below(4), _ => first + spacing * count.pow(rng.float()).ceil())

  unit = if scale == :plain { spacing } else { [1.0, spacing / (first + shift)][rng.below(2)] }
  width = unit * F64.pow(10.0, 2.0 * rng.float() - 1.0)
  options = Options {
    weights: values.map(_ => rng.normal().exp()),
    lower: if rng.chance(0.7) { first } else { -F64.infinity() },
    upper: if rng.chance(0.3) { first + 2.0 * spacing * count } else { F64.infinity() },
    bandwidth: if rng.chance(0.7) { :fixed(width) } else { :silverman },
    scale,
    shift,
  }

  :smooth(curve) = (kde.estimate(values, options) catch _ { return }) else return
  for probability in [rng.float(), rng.float(), 1.0 - F64.pow(1e-12, rng.float())] {
    expect curve.highest_density_region(probability).probability >= probability - 1e-9
  }
}

test "a sample of the smallest float and the largest has its region on a log axis" {
  values: List<F64> = [5e-324, F64.max_value()]
  options = Options {
    scale: :log_axis,
    lower: values[0],
    upper: values[1],
    bandwidth: :fixed(90.0),
  }

  expect_rules(curve_of(values, options), values, 0.1)
}

test "a region that's thinner than a rounding error has its ends in order" {
  values: List<F64> = [2.4140646447094e-311, 2.0791760618832357e-307]
  curve = curve_of(values, Options {
    weights: [0.47343795643295344, 1.3920162642863543],
    bandwidth: :fixed(0.8009097189225165),
    scale: :log_axis,
  })

  expect_rules(curve, values, 5.313241209450622e-183)
}

test "a curve has its thinnest regions, wherever its peak lies" (seed: Int) {
  var rng = random.new(seed)
  values = [F64.pow(10.0, -100.0 * rng.float()), F64.pow(10.0, 1.0 + 10.0 * rng.float())]
  scale = each(Scale.plain, :log_axis)
  gap = if scale == :plain { values[1] - values[0] } else { (values[1] / values[0]).ln() }
  width = gap / (9.0 + 9.0 * rng.float())
  options = Options { weights: [1.0, 2.0], bandwidth: :fixed(width), scale }
  probability = F64.pow(1e-300, rng.float())

  // The lower peak comes in once the region has all of the other that's above half of its height.
  expected = if probability > 2.0 / 3.0 * F64.ln(2.0).sqrt().erf() { 2 } else { 1 }
  expect curve_of(values, options).highest_density_region(probability).intervals.size == expected
}

// A few values at the two ends get the widest bumps.
test "a sample that spans twelve powers of ten gets a curve on a log scale" (seed: Int) {
  var rng = random.new(seed)
  least = F64.pow(10.0, 60.0 * rng.float() - 30.0)
  powers =
    [0.0, 12.0] + List.filled_by(rng.below(5), _ => [0.0, 12.0, 12.0 * rng.float()][rng.below(3)])
  values = powers.map(power => least * F64.pow(10.0, power))
  factors = [F64.infinity(), F64.infinity(), 1.0, F64.pow(10.0, 12.0 * rng.float())]
  curve = curve_of(values, Options {
    weights: if rng.chance(0.3) { values.map(_ => rng.normal().exp()) } else { none },
    lower: values[0] / factors[rng.below(4)],
    upper: values[1] * factors[rng.below(4)],
    bandwidth: [Bandwidth.silverman, :sheather_jones][rng.below(2)],
    observations: [none, none, some(3)][rng.below(3)],
    scale: each(log_scales),
  })

  expect_rules(curve, values, rng.float())
}

test "a sample gets a curve on log even if its upper limit makes Sheather-Jones very wide" {
  values: List<F64> = [1.0, 4e5, 1e12, 1e12]
  curve = curve_of(values, Options { scale: :log, upper: 1e16, bandwidth: :sheather_jones })
  expect curve.bandwidth > 17.0
  expect_rules(curve, values, 0.9)
  expect curve.modes()[0].x.ln().is_near(-curve.bandwidth * curve.bandwidth, 1e-3)
}

test "bumps are refused as too wide where README.md says" {
  (scale, shift, high, fits, too_wide) = each(
    (Scale.log, 0.0, 2.0, 14.8, 14.9),
    (:log, 0.0, 1e12, 14.5, 14.6),
    (:log, 1.0, 2.0, 4.3, 4.5),
    (:log_axis, 0.0, 2.0, 78.0, 79.0),
    (:log_axis, 1.0, 2.0, 9.0, 9.5),
  )

  (values, options) = ([1.0 - shift, high - shift], Options { scale, shift })
  expect_rules(curve_of(values, Options { ..options, bandwidth: :fixed(fits) }), values, 0.9)
  for width in [too_wide, 1e5, F64.max_value()] {
    wide = Options { ..options, bandwidth: :fixed(width) }
    expect kde.estimate(values, wide) fails :scale_out_of_range
    expect_rules(
      curve_of(values, Options { ..wide, lower: values[0], upper: values[1] }),
      values,
      0.9,
    )
  }
}
