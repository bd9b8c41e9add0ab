import kde { Options }
import ./support/checks { heights_above_valleys }
import ./support/helpers { curve_of, ends_of, expect_close, grid, held_in, integral }
import ./support/logged { Logged }
import ./support/samples { random_logged }

const half_bumps = Options { scale: :log, bandwidth: :fixed(0.5) }

test "on log, the density is per unit of x, and a limit at or below zero reflects nothing" {
  lower = each(-F64.infinity(), 0.0, -5.0)
  curve = curve_of([1.0, 100.0], Options { ..half_bumps, lower })
  expect curve.lower == lower and curve.quantile(0.0) > 0.0
  expect_close([0.0, 1.0, 100.0].map(x => curve.density(x)), [0.0, 0.398942, 0.00398942])
  expect_close([curve.cumulative(10.0)], [0.5])
  expect_close([0.25, 0.75, 0.99].map(p => curve.quantile(p)), [1.0, 100.0, 279.232])

  [main, side] = curve.modes() else panic("expected two modes")
  expect_close([main.x, main.density], [0.778801, 0.452061])
  expect_close([side.x, side.prominence], [77.8801, 0.00999565])
  expect_close(ends_of(curve.highest_density_region(0.4)), [0.379203, 1.59949])

  region = curve.highest_density_region(0.9)
  expect_close(ends_of(region), [0.145016, 4.18251, 37.7909, 160.496])
  expect_close([region.threshold], [0.00158867])
}

test "a shift lets a sample have zeros, and a limit there" {
  options = Options { ..half_bumps, weights: [1.0, 2.0, 1.0], lower: 0.0 }
  expect kde.estimate([9.0, 0.0, 99.0], options) fails :no_logarithm(1)
  expect kde.estimate([9.0, 0.0, 99.0], Options { ..options, shift: -1.0 }) fails :bad_shift

  curve = curve_of([9.0, 0.0, 99.0], Options { ..options, shift: 1.0 })
  expect_close([curve.density(-0.5), curve.density(0.0)], [0.0, 0.797895])
  expect_close(curve.modes().map(mode => mode.x), [0.0, 6.76990, 76.8354])
  expect_close([curve.quantile(0.0), curve.quantile(0.25)], [0.0, 0.401059])
}

test "zeros far below the other values need a limit as well as a shift" {
  (values, options) = ([0.0, 0.0, 1e6, 2e6], Options { scale: :log, shift: 1.0 })
  expect kde.estimate(values, options) fails :scale_out_of_range

  curve = curve_of(values, Options { ..options, lower: 0.0 })
  [mode] = curve.modes() else panic("expected one mode")
  expect_close([curve.bandwidth, curve.quantile(0.5), mode.density], [5.58029, 3583.57, 0.0743765])
  expect mode.x == 0.0
}

test "on log, a mode and a region can end exactly at the limits" {
  curve = curve_of([2.0, 100.0], Options { ..half_bumps, lower: 1.0, upper: 100.0 })
  [main, side] = curve.modes() else panic("expected two modes")
  ends = ends_of(curve.highest_density_region(0.9))
  expect_close([main.density, side.x], [0.305228, 77.8801])
  expect_close(ends, [1.0, 5.91377, 51.5374, 100.0])
  expect main.x == 1.0 and ends[0] == 1.0 and ends[3] == 100.0
}

test "wide bumps peak far below their values" {
  curve = curve_of([1.0, 2.0], Options { scale: :log, bandwidth: :fixed(3.0) })
  [mode] = curve.modes() else panic("expected one mode")
  expect_close([mode.x, mode.density, curve.quantile(0.5)], [0.000155271, 8.92489, 1.41421])
  expect_close(ends_of(curve.highest_density_region(0.1)), [8.19847e-7, 0.0294898])
}

test "a lone bump has the lognormal's mode and regions, however wide it is" {
  width = each(0.01, 1.0, 5.0, 9.0, 14.5)
  curve = curve_of([1.0, 1.0 + 1e-15], Options { scale: :log, bandwidth: :fixed(width) })
  [mode] = curve.modes() else panic("expected one mode")
  expect_close([mode.x], [(-width * width).exp()])
  expect_close([mode.density], [(width * width / 2.0).exp() * 0.3989422804014327 / width], 1e-12)

  // The ends of each region are the same factor below and above the mode.
  region = curve.highest_density_region(each(0.1, 0.99, 1.0 - 1e-9))
  [interval] = region.intervals else panic("expected one interval")
  expect_close([mode.x / interval.low], [interval.high / mode.x])
}

test "a very light value gets its peak if it's low enough" {
  options = Options { ..half_bumps, weights: [1e-20, 1.0] }
  modes = curve_of([2e-20, 1.0], options).modes()
  expect_close(modes.map(mode => mode.prominence), [0.5, 1.0])
}

test "a region takes in a cluster that's too low to be a mode" {
  curve = curve_of([1.0, 1e12], Options { scale: :log, bandwidth: :fixed(each(0.5, 2.0)) })
  region = curve.highest_density_region(0.9)
  expect curve.modes().size == 1 and region.intervals.size == 2
  expect_close(ends_of(region).map(x => curve.density(x)), List.filled(4, region.threshold))
}

test "on log, the cumulative probability is the density's integral over x" {
  options = Options { scale: :log, lower: 1.0, upper: 9.0, bandwidth: :fixed(each(0.2, 2.0, 1e9)) }
  curve = curve_of([1.5, 2.0, 8.0], options)
  expect integral(curve, 1.0, 9.0, 1000).is_near(1.0, 1e-9)
  expect integral(curve, 1.0, 2.2, 1000).is_near(curve.cumulative(2.2), 1e-9)
}

test "values that are evenly spread in x make one flat top" {
  curve = curve_of(grid(100.0, 200.0, 400), Options { scale: :log, bandwidth: :fixed(0.01) })
  expect curve.modes().size == 1 and curve.highest_density_region(0.5).intervals.size == 1
}

// Returns a fine grid of u that takes in every peak.
fn scan(model: Logged, steps: Size) -> List<F64> {
  (values, width) = (model.of_u.values.sorted(), model.of_u.bandwidth)
  from = max(model.of_u.lower, values[0] - width * (2.0 * width + 3.0))
  to = min(model.of_u.upper, values[values.size - 1] + 3.0 * width)
  grid(from, to, steps)[..steps] + [to]
}

test "on log, the modes are the plain sum's peaks, with their prominences" (seed: Int) {
  model = random_logged(seed, :log)
  modes = model.curve().modes()
  top = modes.map(mode => mode.density).max() else panic("expected a mode")
  us = scan(model, 4000)
  heights = [0.0] + us.map(u => model.density_at_u(u)) + [0.0]
  for index, u in us {
    height = heights[index + 1]
    if heights[index] < height and height >= heights[index + 2] and height > 1e-6 * top {
      expect modes.any(mode => model.u(mode.x).is_near(u, us[1] - us[0]))
    }
  }

  expected = heights_above_valleys(modes, (from, to) => {
    grid(model.u(from), model.u(to), 1000).map(u => model.density(model.x(u)))
  })

  for index, mode in modes {
    expect_close([mode.density], [model.density(mode.x)], 1e-11)
    for step in [-1e-4, 1e-4] {
      beside = model.density_at_u(model.u(mode.x) + step * model.of_u.bandwidth)
      expect beside <= mode.density * (1.0 + 1e-11)
    }

    expect (mode.prominence * top).is_near(expected[index], 1e-4 * mode.density)
  }
}

test "on log, a region holds its probability, and is denser in x than all that it leaves out" (
  seed: Int,
  percent: u8,
) {
  model = random_logged(seed, :log)
  probability = (F64(percent) + 0.5) / 256.0
  region = model.curve().highest_density_region(probability)
  expect held_in(region, x => model.cumulative(x)).is_near(probability, 1e-9)
  for u in scan(model, 500) + model.of_u.values {
    if region.intervals.any(interval => interval.low <= model.x(u) <= interval.high) {
      expect model.density_at_u(u) >= region.threshold * (1.0 - 1e-7)
    } else {
      // The second term is what a bump has left where it's taken as zero.
      cut_off = 1e-17 / model.of_u.bandwidth / model.divisor(max(u, 0.0))
      expect model.density_at_u(u) <= region.threshold * (1.0 + 1e-7) + cut_off
    }
  }
}

test "on log, the points draw the curve on an ordinary axis" (seed: Int) {
  model = random_logged(seed, :log)
  (points, top) = (model.curve().points(), model.curve().modes(1.0)[0].density)
  var area = 0.0
  for index in 1..points.size {
    (left, right) = (points[index - 1], points[index])
    drawn = (left.density + right.density) / 2.0
    expect drawn.is_near(model.density((left.x + right.x) / 2.0), 0.002 * top)
    area += (right.x - left.x) * drawn
  }

  expect area.is_near(1.0, 1e-4)
}
