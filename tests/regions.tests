import kde { Interval, Options, Region }
import ./support/helpers { curve_of, grid, held_in, unit_bumps }
import ./support/samples { random_case }

fn length_of(region: Region) -> F64 {
  region.intervals.sum(interval => interval.high - interval.low)
}

test "separate bumps each get the familiar normal interval" {
  region = curve_of([0.0, 100.0], unit_bumps).highest_density_region(0.95)
  [left, right] = region.intervals else panic("expected two intervals")
  expect left.low.is_near(-1.959963984540054, 1e-9) and left.high.is_near(1.959963984540054, 1e-9)
  expect right.low.is_near(98.04003601545995, 1e-9) and right.high.is_near(101.95996398454005, 1e-9)
  expect region.threshold.is_near(0.05844506980503536 / 2.0, 1e-9)
}

test "a region takes in a second peak, and then the valley, as it grows" {
  curve = curve_of([0.0, 0.0, 0.0, 5.0], unit_bumps)
  counts = [0.0, 1e-9, 0.5, 0.9, 0.99, 1.0].map(p => curve.highest_density_region(p).intervals.size)
  expect counts == [0, 1, 1, 2, 1, 1]
}

test "a region that meets a limit ends exactly there" {
  curve = curve_of([0.3, 0.4, 0.9], Options { ..unit_bumps, lower: 0.1, upper: 3.3 })
  expect curve.highest_density_region(0.5).intervals[0].low == 0.1
  expect curve.highest_density_region(1.0).intervals == [Interval { low: 0.1, high: 3.3 }]
}

test "a flat curve gives up just as much of itself as is asked for" {
  probability = each(0.01, 0.5, 0.99)
  options = Options { lower: 0.0, upper: 1.0, bandwidth: :fixed(each(0.05, 1e9)) }
  region = curve_of(grid(0.005, 0.995, 99), options).highest_density_region(probability)
  expect region.intervals.size == 1 and length_of(region).is_near(probability, 1e-9)
}

test "a flat shelf beside a peak gives up just as much of itself as is asked for" {
  values = grid(0.25, 99.75, 199) + List.filled(50, 30.0)
  curve = curve_of(values, Options { ..unit_bumps, lower: 0.0, upper: 100.0 })
  region = curve.highest_density_region(0.6)
  expect held_in(region, x => curve.cumulative(x)).is_near(0.6, 1e-9)
  expect length_of(region).is_near(50.0, 1e-6)
}

test "the least probability gets a region at the highest peak, and zero gets none" (seed: Int) {
  curve = random_case(seed).curve()
  top = curve.modes(1.0)[0].density
  nothing = curve.highest_density_region(0.0)
  expect nothing.intervals.is_empty() and (nothing.threshold / top).is_near(1.0, 1e-9)

  speck = curve.highest_density_region(each(5e-324, 1e-17, 1e-12))
  expect not speck.intervals.is_empty() and held_in(speck, x => curve.cumulative(x)) < 1e-9
  expect speck.intervals.all(interval => (curve.density(interval.low) / top).is_near(1.0, 1e-9))
}

test "the region for a probability of 1 ends where the bumps do, even the lightest" {
  curve = curve_of([0.0, 100.0], Options { ..unit_bumps, weights: [1.0, each(1.0, 1e-30)] })
  region = curve.highest_density_region(1.0)
  expect region.threshold == 0.0
  expect region.intervals
    == [Interval { low: -9.0, high: 9.0 }, Interval { low: 91.0, high: 109.0 }]
}

test "bumps that fall between floats are still enclosed" {
  next = F64.nextafter(1e300, F64.infinity())
  curve = curve_of([0.0, 1e300, next], unit_bumps)
  region = curve.highest_density_region(0.9)
  expect region.intervals.size == 2 and held_in(region, x => curve.cumulative(x)) >= 0.9
}

test "a region holds its probability, and is denser than all that it leaves out" (
  seed: Int,
  percent: u8,
) {
  model = random_case(seed)
  probability = F64(percent) / 255.0
  region = model.curve().highest_density_region(probability)
  var previous_high = -F64.infinity()
  for interval in region.intervals {
    expect previous_high < interval.low
      and model.lower <= interval.low < interval.high <= model.upper
    previous_high = interval.high
  }

  expect held_in(region, x => model.cumulative(x)).is_near(probability, 1e-9)
  slack = 1e-8 / model.bandwidth
  for x in grid(-2.0, 13.0, 300) {
    if region.intervals.any(interval => interval.low <= x <= interval.high) {
      expect model.density(x) >= region.threshold - slack
    } else {
      expect model.density(x) <= region.threshold + slack
    }
  }
}
