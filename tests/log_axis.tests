import kde { Options }
import ./support/helpers { curve_of, ends_of, expect_close, held_in }
import ./support/samples { random_logged }

const half_bumps = Options { scale: :log_axis, bandwidth: :fixed(0.5) }

test "on a log axis, equal weights make equal peaks at their values" {
  curve = curve_of([1.0, 100.0], Options { ..half_bumps, lower: each(-F64.infinity(), 0.0, -5.0) })
  expect_close(curve.modes().map(mode => mode.x), [1.0, 100.0])
  expect_close(curve.modes().map(mode => mode.density), [0.398942, 0.398942])
  expect_close([0.25, 0.75, 0.99].map(p => curve.quantile(p)), [1.0, 100.0, 279.232])

  region = curve.highest_density_region(0.9)
  expect_close(ends_of(region), [0.439364, 2.27602, 43.9364, 227.602])
  expect_close([region.threshold], [0.103136])
}

test "on a log axis, bumps are reflected at each limit's logarithm" {
  modes = curve_of([2.0, 100.0], Options { ..half_bumps, lower: 1.0, upper: 100.0 }).modes()
  expect modes.size == 2 and modes[1].x == 100.0
  expect_close([modes[0].x, modes[1].density], [1.93089, 0.797885])
}

test "modes and regions on a log axis are those of the logarithms' plain curve" (seed: Int) {
  model = random_logged(seed, :log_axis)
  (curve, of_u) = (model.curve(), model.of_u.curve())
  (modes, expected) = (curve.modes(), of_u.modes())
  expect_close(modes.map(mode => mode.density), expected.map(mode => mode.density), 1e-10)
  for index, mode in modes {
    expect (model.density(mode.x) / mode.density).is_near(1.0, 1e-10)
    expect mode.prominence.is_near(expected[index].prominence, 1e-10)
  }

  (region, narrowest) = (curve.highest_density_region(0.8), of_u.highest_density_region(0.8))
  width = region.intervals.sum(part => model.u(part.high) - model.u(part.low))
  expect held_in(region, x => model.cumulative(x)).is_near(0.8, 1e-9)
  expect_close([width], [narrowest.intervals.sum(part => part.high - part.low)], 1e-8)
  expect_close([region.threshold], [narrowest.threshold], 1e-8)
}

test "the points on a log axis draw the curve against u" (seed: Int) {
  model = random_logged(seed, :log_axis)
  (points, top) = (model.curve().points(), model.curve().modes(1.0)[0].density)
  var area = 0.0
  for index in 1..points.size {
    (left, right) = (model.u(points[index - 1].x), model.u(points[index].x))
    drawn = (points[index - 1].density + points[index].density) / 2.0
    expect drawn.is_near(model.density_at_u((left + right) / 2.0), 0.002 * top)
    area += (right - left) * drawn
  }

  expect area.is_near(1.0, 1e-4)
}
