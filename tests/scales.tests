// What the log scales have in common.
import kde { Bandwidth, Options, Scale }
import random
import ./support/checks { expect_quantiles }
import ./support/helpers { bandwidth_of, curve_of, ends_of, expect_close, grid, log_scales }
import ./support/samples { hump, random_counts, random_logged }

test "a bad shift is refused, even for one value" {
  shift = each(-1.0, -5e-324, F64.nan(), F64.infinity(), -F64.infinity())
  options = Options { scale: each(Scale.all), shift }
  expect kde.estimate([9.0, 0.0, 99.0], options) fails :bad_shift
  expect kde.estimate([9.0], options) fails :bad_shift
}

test "the plain scale has no shift" {
  expect kde.estimate([1.0, 2.0], Options { shift: 1.0 }) fails :bad_shift
}

test "a value with no logarithm is refused, even if it has no weight or is the only one" {
  (shift, bad) = each((0.0, 0.0), (0.0, -0.0), (0.0, -3.0), (1.0, -1.0))
  options = Options { scale: each(log_scales), shift }
  weighted = Options { ..options, weights: [1.0, each(2.0, 0.0), 1.0], lower: bad }
  expect kde.estimate([9.0, bad, 99.0], weighted) fails :no_logarithm(1)
  expect kde.estimate([bad], options) fails :no_logarithm(0)
}

test "bad values, weights and limits are reported before the shift or a logarithm" {
  options = Options { scale: each(log_scales), shift: each(0.0, -1.0) }
  expect kde.estimate([0.0, -F64.infinity()], options) fails :bad_value(1)
  expect kde.estimate([0.0, 1.0], Options { ..options, weights: [1.0, -1.0] }) fails :bad_weight(1)
  expect kde.estimate([0.0, -1.0], Options { ..options, lower: 0.0 }) fails :outside_limits(1)
  expect kde.estimate([0.0], Options { ..options, lower: F64.nan() }) fails :bad_limits
  expect kde.estimate([0.0], Options { ..options, weights: [0.0] }) fails :empty
}

test "the problems come in the order of bandwidth, shift, logarithm and observations" {
  options = Options { scale: :log, observations: 1, bandwidth: :fixed(1.0) }
  shifted = Options { ..options, shift: -1.0 }
  expect kde.estimate([0.0, 1.0], Options {
    ..shifted,
    bandwidth: :fixed(-1.0),
  }) fails :bad_bandwidth

  expect kde.estimate([0.0, 1.0], shifted) fails :bad_shift
  expect kde.estimate([0.0, 1.0], options) fails :no_logarithm(0)
  expect kde.estimate([2.0, 1.0], options) fails :too_few_observations
  expect kde.estimate([2.0, 2.0], options) is :point_mass(value) and value == 2.0
}

test "one distinct value is a point mass at exactly that value" {
  options = Options { scale: each(log_scales), shift: each(0.0, 1.0, 1e300) }
  expect kde.estimate([0.1, 0.1, 0.1], options) is :point_mass(value) and value == 0.1
}

test "distinct values get a curve even if their logarithms round alike" {
  (low, high, shift) = each((1e15, 1e15 + 0.125, 0.0), (0.0, 1e-20, 1.0))
  bandwidth = each(Bandwidth.silverman, :sheather_jones)
  curve = curve_of([low, high], Options { scale: each(log_scales), shift, bandwidth })
  on_plain = curve_of([low, high], Options { bandwidth })
  expect_close([curve.bandwidth * (low + shift)], [on_plain.bandwidth], 1e-7)
  expect curve.cumulative(low).is_near(on_plain.cumulative(low), 1e-9)
}

test "a curve on a log scale matches a plain sum of bumps" (seed: Int) {
  model = random_logged(seed, each(log_scales))
  (curve, width) = (model.curve(), model.of_u.bandwidth)
  expect curve.bandwidth == width
  expect curve.lower == model.options().lower and curve.upper == model.options().upper
  for u in model.of_u.values.flat_map(u => grid(u - 10.0 * width, u + 10.0 * width, 10)) {
    x = model.x(u)
    expect curve.cumulative(x).is_near(model.cumulative(x), 1e-12)
    if curve.lower <= x <= curve.upper {
      expect curve.density(x).is_near(model.density(x), 1e-12 / width / model.divisor(u))
    } else {
      expect curve.density(x) == 0.0
    }
  }

  for x in [-model.shift, -model.shift - 1.0, -F64.infinity()] {
    expect curve.density(x) == 0.0 and curve.cumulative(x) == 0.0
  }

  expect curve.density(F64.infinity()) == 0.0 and curve.density(F64.nan()).is_nan()
}

test "a quantile on a log scale has its probability below it" (seed: Int) {
  model = random_logged(seed, each(log_scales))
  curve = model.curve()
  probabilities = grid(0.0, 1.0, 8) + [1e-8, 1.0 - 1e-8]
  expect_quantiles(curve, probabilities)
  expect probabilities.all(p => model.cumulative(curve.quantile(p)).is_near(p, 1e-11))
}

test "both rules work on the logarithms, and allow for a pile" {
  values = (hump(200) + hump(200, 40.0)).map(t => (t / 10.0).exp())
  (scale, unit) = (each(log_scales), each(1.0, 1000.0))
  (bandwidth, pile, expected) = each(
    (Bandwidth.silverman, 0, 0.545952),
    (:sheather_jones, 0, 0.0846296),
    (:sheather_jones, 400, 0.0846296),
  )

  sample = (values + List.filled(pile, 7.0)).map(x => unit * x)
  curve = curve_of(sample, Options { scale, bandwidth })
  expect_close([curve.bandwidth], [expected])
  if bandwidth is :sheather_jones and pile == 0 {
    modes = if scale == :log { [0.970733, 53.0002] } else { [1.0, 54.5982] }
    expect_close(curve.modes().map(mode => mode.x / unit), modes)
  }
}

test "a rule gives the logarithms' bandwidth, with weights, observations, piles and limits" (
  seed: Int,
) {
  (of_u, total) = random_counts(seed)
  options = Options {
    weights: of_u.weights,
    lower: of_u.lower,
    upper: of_u.upper,
    bandwidth: each(Bandwidth.silverman, :sheather_jones),
    observations: if seed % 3 == 0 { none } else { total },
  }

  shift = F64(seed.floor_mod(2))
  curve = curve_of(of_u.values.map(u => u.exp() - shift), Options {
    ..options,
    lower: of_u.lower.exp() - shift,
    upper: of_u.upper.exp() - shift,
    scale: :log_axis,
    shift,
  })

  expect_close([curve.bandwidth], [bandwidth_of(of_u.values, options)], 1e-6)
}

test "my unit multiplies every position, and changes nothing else" (seed: Int) {
  var rng = random.new(seed ^ 2)
  model = random_logged(seed, each(log_scales))
  factor = F64.pow(10.0, 80.0 * rng.float() - 40.0)
  bandwidth = [Bandwidth.silverman, :sheather_jones, :fixed(0.1)][rng.below(3)]

  (values, shift) = (model.of_u.values.map(u => u.exp()), F64(rng.below(2)))
  (lower, upper) = (model.of_u.lower.exp(), model.of_u.upper.exp())
  options = Options { ..model.options(), lower, upper, shift, bandwidth }
  curve = curve_of(values, options)
  scaled = curve_of(values.map(x => factor * x), Options {
    ..options,
    lower: factor * lower,
    upper: factor * upper,
    shift: factor * shift,
  })

  expect_close([scaled.bandwidth], [curve.bandwidth], 1e-7)
  expect_close(
    scaled.modes(0.01).map(mode => mode.prominence),
    curve.modes(0.01).map(mode => mode.prominence),
  )

  expect_close(positions(scaled).map(x => x / factor + shift), positions(curve).map(x => x + shift))
  expect values.all(x => scaled.cumulative(factor * x).is_near(curve.cumulative(x), 1e-8))
}

fn positions(curve: kde.Curve) -> List<F64> {
  curve.modes(0.01).map(mode => mode.x)
    + ends_of(curve.highest_density_region(0.8))
    + [0.0, 0.37, 1.0].map(p => curve.quantile(p))
    + [curve.points()[0].x]
}

test "skewed latencies get their two clusters, their median and their tail" {
  var rng = random.new(1)
  latencies = List.filled_by(5000, index => {
    (if index % 10 < 7 { 2.0 } else { 200.0 }) * (0.4 * rng.normal()).exp()
  })

  curve = curve_of(latencies, Options { scale: each(log_scales), bandwidth: :sheather_jones })
  sorted = latencies.sorted()
  expect_close(curve.modes(0.003).map(mode => mode.x), [2.0, 200.0], 0.25)
  expect curve.cumulative(5.0).is_near(F64(latencies.count(x => x < 5.0)) / 5000.0, 0.005)
  expect_close([curve.quantile(0.5), curve.quantile(0.99)], [sorted[2500], sorted[4950]], 0.05)
}
