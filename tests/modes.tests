import kde { Options }
import ./plain { curve_of, grid, random_case }

const unit_bumps = Options { bandwidth: :fixed(1.0) }

test "two equal bumps make two modes just when they're over two bandwidths apart" {
  expect curve_of([0.0, each(0.1, 1.0, 1.999, 2.0)], unit_bumps).modes().size == 1
  expect curve_of([0.0, each(2.0001, 2.001, 2.1, 17.9, 18.0, 18.1, 1e9)], unit_bumps).modes().size
    == 2
}

test "a mode has its place, its density and its prominence" {
  curve = curve_of([0.0, 1.0, 50.0], unit_bumps)
  [main, side] = curve.modes() else panic("expected two modes")
  expect main.x.is_near(0.5, 1e-9) and side.x.is_near(50.0, 1e-9)
  expect main.density.is_near(curve.density(0.5), 1e-15) and main.prominence == 1.0
  expect side.prominence.is_near(side.density / main.density, 1e-12)
  expect curve.modes(0.56).size == 2 and curve.modes(0.57) == [main] and curve.modes(1.0) == [main]
}

test "a curve that's highest at a limit has its mode exactly there" {
  offset = each(0.0, 0.1, 0.3, 0.7, 0.99)
  falling = curve_of([0.1 + offset, 0.105 + offset], Options { ..unit_bumps, lower: 0.1 })
  expect falling.modes().map(mode => mode.x) == [0.1]
  both = curve_of([offset, 7.0 - offset], Options { ..unit_bumps, lower: 0.0, upper: 7.0 })
  expect both.modes().map(mode => mode.x) == [0.0, 7.0]
}

test "a flat top is one mode, in its middle" {
  [plateau] = curve_of(grid(0.0, 100.0, 300), unit_bumps).modes() else panic("expected one mode")
  expect plateau.x.is_near(50.0, 0.25)

  options = Options { lower: 0.0, upper: 1.0, bandwidth: :fixed(each(0.05, 1.0, 1e9)) }
  [flat] = curve_of(grid(0.005, 0.995, 99), options).modes() else panic("expected one mode")
  expect flat.x.is_near(0.5, 1e-12)
}

test "a weight that's next to nothing makes no mode" {
  options = Options { ..unit_bumps, weights: [1e300, each(1e280, 1e-300)] }
  expect curve_of([0.0, each(12.0, 99.0)], options).modes().size == 1
}

test "the modes are the peaks that a fine scan of the plain curve finds" (seed: Int) {
  model = random_case(seed)
  if model.bandwidth > 3.0 { return }  // Between limits, a wider one leaves only noise to scan.

  xs = grid(max(model.lower, -1.0), min(model.upper, 12.0), 2600)
  heights = [0.0] + xs.map(x => model.density(x)) + [0.0]
  modes = model.curve().modes()
  for index, x in xs {
    if heights[index] < heights[index + 1] and heights[index + 1] >= heights[index + 2] {
      expect modes.any(mode => mode.x.is_near(x, 0.006))
    }
  }
}

test "each mode is a peak of the plain curve, and they come in order" (seed: Int) {
  model = random_case(seed)
  modes = model.curve().modes()
  expect modes.any(mode => mode.prominence == 1.0)
  for index, mode in modes {
    expect index == 0 or modes[index - 1].x < mode.x
    expect (mode.density / model.density(mode.x)).is_near(1.0, 1e-11)
    for step in [-1e-4, 1e-4] {
      expect model.density(mode.x + step * model.bandwidth) <= mode.density * (1.0 + 1e-12)
    }
  }
}
