// A smooth density and its cumulative probability. Each of the other questions that a caller can
// ask of it has a part of its own.

part curve/chart, curve/modes, curve/quantiles, curve/regions, curve/round_ends

import ./axis { Axis }
import ./bounds { Bounds }
import ./decimals { Places }
import ./densest { Stretch }
import ./float_range { ScaleOutOfRange }
import ./grid
import ./hills
import ./intervals { Interval }
import ./island { Island }
import ./mixture { Mixture, is_density }
import ./prominence
import ./sample { Limits, Sample }

pub type Curve {
  // The standard deviation of each bump.
  pub readonly bandwidth: F64,
  pub readonly lower: F64,
  pub readonly upper: F64,

  // The curve has nothing at or below this. It's -shift on a log scale, and -infinity on the plain.
  pub readonly floor: F64,
  mixture: Mixture,
} where lower <= upper and floor < upper

pub type Share = F64 where 0.0 <= it <= 1.0

// This isn't a method, since the package's users can call those.
pub fn new(sample: Sample, limits: Limits, bandwidth: F64, axis: Axis) -> Curve
    fails ScaleOutOfRange {
  claim if succeeds {
    identical(result.lower, limits.lower) and identical(result.upper, limits.upper)
  }

  claim if succeeds { result.bandwidth == bandwidth and bandwidth > 0.0 }
  claim if succeeds { result.floor == axis.floor() }

  Curve {
    bandwidth,
    lower: limits.lower,
    upper: limits.upper,
    floor: axis.floor(),
    mixture: Mixture(sample, limits, bandwidth, axis),
  }
}

// Returns the probability per unit of x, or of ln(x + shift) on :log_axis. A NaN gives NaN.
pub fn Curve.density(self, x: F64) -> F64 {
  claim if x.is_nan() { result.is_nan() } else { is_density(result) }
  claim if x < @lower or x > @upper or x <= @floor { result == 0.0 }

  if x.is_nan() { return x }
  if x < @lower or x > @upper or x <= @floor { return 0.0 }

  @mixture.density(x)
}

// Returns the probability of a value that's at most x. A NaN gives NaN.
pub fn Curve.cumulative(self, x: F64) -> F64 {
  claim if x.is_nan() { result.is_nan() } else { 0.0 <= result <= 1.0 }
  claim if x <= @lower or x <= @floor { result == 0.0 } else if x >= @upper { result == 1.0 }

  if x.is_nan() { return x }
  if x <= @lower or x <= @floor { return 0.0 }
  if x >= @upper { return 1.0 }

  probability = @mixture.cumulative(x)
  if probability.is_nan() { panic("a mixture has weight") }

  // Rounding can leave a sum just outside the range of a probability.
  probability.clamp(0.0, 1.0)
}

fn Curve.bounds(self) -> Bounds { Bounds(@lower, @upper, @floor) }

// No position that the curve returns is below this.
fn Curve.least(self) -> F64 {
  claim @lower <= result and @floor <= result and result <= @upper

  @bounds().least
}
