// Short ways to ask for a curve, read its answers and compare numbers.
import kde { Curve, Options, Region, Scale }

pub const unit_bumps = Options { bandwidth: :fixed(1.0) }
pub const sheather_jones = Options { bandwidth: :sheather_jones }
pub const log_scales: List<Scale> = [:log, :log_axis]

pub fn curve_of(values: [F64], options: Options) -> Curve {
  :smooth(curve) = kde.estimate(values, options) else panic("the sample is a point mass")
  curve
}

pub fn bandwidth_of(values: [F64], options: Options = Options {}) -> F64 {
  curve_of(values, options).bandwidth
}

pub fn ends_of(region: Region) -> List<F64> {
  region.intervals.flat_map(interval => [interval.low, interval.high])
}

// Returns what a region holds, by a model's cumulative probability or the curve's own.
pub fn held_in(region: Region, cumulative: fn(F64) -> F64) -> F64 {
  region.intervals.sum(interval => cumulative(interval.high) - cumulative(interval.low))
}

// Returns the ends of `steps` equal steps.
pub fn grid(from: F64, to: F64, steps: Size) -> List<F64> {
  List.filled_by(steps + 1, index => from + (to - from) * F64(index) / F64(steps))
}

// Integrates the density by Simpson's rule.
pub fn integral(curve: Curve, from: F64, to: F64, steps: Size) -> F64 {
  xs = grid(from, to, steps)
  var sum = 0.0
  for index in 0..steps {
    (left, right) = (xs[index], xs[index + 1])
    heights = curve.density(left) + 4.0 * curve.density((left + right) / 2.0) + curve.density(right)
    sum += heights * (right - left) / 6.0
  }

  sum
}

// The owner's cases give their numbers to a relative 1e-5.
pub fn expect_close(found: [F64], expected: [F64], tolerance: F64 = 1e-5) {
  expect found.size == expected.size
  for index, number in expected {
    expect found[index].is_near(number, tolerance * number.abs())
  }
}
