import kde { Options }
import random
import ./support/checks { heights_above_valleys }
import ./support/helpers { curve_of, grid, unit_bumps }
import ./support/samples { random_case }

test "two equal bumps make two modes just when they're over two bandwidths apart" {
  expect curve_of([0.0, each(0.1, 1.0, 1.999, 2.0)], unit_bumps).modes().size == 1
  expect curve_of([0.0, each(2.0001, 2.001, 2.1, 17.9, 18.0, 18.1, 1e9)], unit_bumps).modes().size
    == 2
}

test "a mode has its place, its density and its prominence" {
  curve = curve_of([0.0, 1.0, 50.0], unit_bumps)
  [main, side] = curve.modes() else panic("expected two modes")
  expect main.x.is_near(0.5, 1e-9) and side.x.is_near(50.0, 1e-9)
  expect main.density.is_near(curve.density(0.5), 1e-15) and main.prominence == 1.0
  expect side.prominence.is_near(side.density / main.density, 1e-12)
  expect curve.modes(0.56).size == 2 and curve.modes(0.57) == [main] and curve.modes(1.0) == [main]
}

test "a curve that's highest at a limit has its mode exactly there" {
  offset = each(0.0, 0.1, 0.3, 0.7, 0.99)
  falling = curve_of([0.1 + offset, 0.105 + offset], Options { ..unit_bumps, lower: 0.1 })
  expect falling.modes().map(mode => mode.x) == [0.1]
  both = curve_of([offset, 7.0 - offset], Options { ..unit_bumps, lower: 0.0, upper: 7.0 })
  expect both.modes().map(mode => mode.x) == [0.0, 7.0]
}

test "a flat top is one mode, in its middle" {
  [plateau] = curve_of(grid(0.0, 100.0, 300), unit_bumps).modes() else panic("expected one mode")
  expect plateau.x.is_near(50.0, 0.25)

  options = Options { lower: 0.0, upper: 1.0, bandwidth: :fixed(each(0.05, 1.0, 1e9)) }
  [flat] = curve_of(grid(0.005, 0.995, 99), options).modes() else panic("expected one mode")
  expect flat.x.is_near(0.5, 1e-12)
}

test "a flat top that meets just one limit has its mode there" {
  values = grid(0.25, 99.75, 199)
  expect curve_of(values, Options { ..unit_bumps, lower: 0.0 }).modes().map(mode => mode.x) == [0.0]
  expect curve_of(values, Options { ..unit_bumps, upper: 100.0 }).modes().map(mode => mode.x)
    == [100.0]
}

test "a peak that's a hair off center isn't taken for a flat top" {
  extra = each(1e-6, 1e-5, -1e-5, 1e-4)
  curve = curve_of([0.0, 0.5], Options { ..unit_bumps, weights: [1.0 - extra, 1.0 + extra] })

  // Near the middle, the slope is zero where x = 0.25 * extra + x / 16, measured from there.
  expect curve.modes()[0].x.is_near(0.25 + 0.25 * extra * 16.0 / 15.0, 1e-11)
}

test "of two equally high peaks, the left one gets the full prominence" {
  // Each bump is too far from the other to round its height differently.
  [left, right] = curve_of([0.0, 12.0], unit_bumps).modes() else panic("expected two modes")
  expect left.density == right.density and left.prominence == 1.0 and right.prominence < 1.0
}

test "a symmetric sample's peaks pair up, and the left of each pair is the more prominent" (
  seed: Int,
) {
  half = random_case(seed)
  limit = each(F64.infinity(), 12.0)
  modes = curve_of(half.values + half.values.map(value => -value), Options {
    weights: half.weights + half.weights,
    lower: -limit,
    upper: limit,
    bandwidth: :fixed(half.bandwidth),
  }).modes()

  for index, left in modes[..modes.size / 2] {
    right = modes[modes.size - 1 - index]
    expect left.density == right.density and left.prominence >= right.prominence - 1e-12
  }
}

test "the left of two twin peaks is the prominent one, however their heights are rounded" {
  [main] = curve_of([0.0, 2.1], unit_bumps).modes(0.05) else panic("expected one mode")
  expect main.x < 1.05
}

test "of thousands of equal peaks, the leftmost gets the full prominence" {
  set_time_limit(120s)
  curve = curve_of(grid(0.0, 19_999.0, 19_999), Options { bandwidth: :fixed(0.6) })
  [main] = curve.modes(0.05) else panic("expected one mode")
  expect main.x.is_near(4.0, 1e-5) and main.prominence == 1.0
}

test "a peak of many values is as high as one value with their weight" {
  spacing = each(0.0, 1e-20)
  many = List.filled_by(100_000, index => spacing * F64(index))
  options = Options { ..unit_bumps, weights: many.map(_ => 1.0) + [100_000.0] }
  expect curve_of(many + [3.0], options).modes(1.0)[0].x < 1.5
}

test "of equal flat tops, the leftmost gets the full prominence" {
  values = [0.0, 45.0, 93.0].flat_map(first => grid(first, first + 39.0, 39))
  modes = curve_of(values, Options { bandwidth: :fixed(1.15) }).modes()
  expect modes.map(mode => mode.prominence == 1.0) == [true, false, false]
}

test "of copies of one row, the leftmost has the full prominence, whatever its top" (seed: Int) {
  var rng = random.new(seed), values = List<F64>(), first = 0.0
  count = 25 + rng.below(20)
  for _ in 0..=1 + rng.below(3) {
    values.extend(List.filled_by(count, index => first + F64(index)))
    first += F64(count + 2 + rng.below(12))
  }

  // These widths give separate peaks, a ripple that's too slight for modes, and a level top.
  modes = curve_of(values, Options { bandwidth: :fixed(1.0 + 0.3 * rng.float()) }).modes(0.05)
  expect modes[0].x < F64(count) and modes[0].prominence == 1.0
  expect modes.all(mode => mode.density == modes[0].density)
}

test "a peak is a mode from a prominence of 1e-10" {
  (weight, count) = each((0.99e-10, 1), (1.01e-10, 2))
  options = Options { ..unit_bumps, weights: [1.0, weight] }
  expect curve_of([0.0, each(17.0, 99.0)], options).modes().size == count
}

test "a weight that's next to nothing makes no mode" {
  options = Options { ..unit_bumps, weights: [1e300, each(1e280, 1e-300)] }
  expect curve_of([0.0, each(12.0, 99.0)], options).modes().size == 1
}

test "the modes are the peaks that a fine scan of the plain curve finds" (seed: Int) {
  model = random_case(seed)
  if model.bandwidth > 3.0 { return }  // Between limits, a wider one leaves only noise to scan.

  xs = grid(max(model.lower, -1.0), min(model.upper, 12.0), 2600)
  heights = [0.0] + xs.map(x => model.density(x)) + [0.0]
  modes = model.curve().modes()
  for index, x in xs {
    if heights[index] < heights[index + 1] and heights[index + 1] >= heights[index + 2] {
      expect modes.any(mode => mode.x.is_near(x, 0.006))
    }
  }
}

test "each mode is a peak of the plain curve, and they come in order" (seed: Int) {
  model = random_case(seed)
  modes = model.curve().modes()
  expect modes.any(mode => mode.prominence == 1.0)
  for index, mode in modes {
    expect index == 0 or modes[index - 1].x < mode.x
    expect (mode.density / model.density(mode.x)).is_near(1.0, 1e-11)
    for step in [-1e-4, 1e-4] {
      expect model.density(mode.x + step * model.bandwidth) <= mode.density * (1.0 + 1e-12)
    }
  }
}

test "a mode's prominence is its height above the plain curve's valleys" (seed: Int) {
  model = random_case(seed)
  modes = model.curve().modes()
  top = modes.map(mode => mode.density).max() else panic("expected a mode")
  expected =
    heights_above_valleys(modes, (from, to) => { grid(from, to, 200).map(x => model.density(x)) })

  for index, mode in modes { expect mode.prominence.is_near(expected[index] / top, 1e-4) }
}
