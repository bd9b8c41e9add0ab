// A smooth density, and the questions that a caller can ask of it.
import ./mixture { Mixture }
import ./problem { Problem }
import ./sample { Limits, Sample }

pub type Curve {
  // The standard deviation of each bump.
  pub readonly bandwidth: F64,
  pub readonly lower: F64,
  pub readonly upper: F64,
  mixture: Mixture,
}

// This isn't a method, since the package's users can call those.
pub fn new(sample: Sample, limits: Limits, bandwidth: F64) -> Curve fails Problem {
  Curve {
    bandwidth,
    lower: limits.lower,
    upper: limits.upper,
    mixture: Mixture(sample, limits, bandwidth),
  }
}

// Returns the probability per unit of x. A NaN gives NaN.
pub fn Curve.density(self, x: F64) -> F64 {
  if x.is_nan() { return x }
  if x < @lower or x > @upper { return 0.0 }

  // Rounding can leave a sum just under zero where the weights are close to underflow.
  max(@mixture.density(x), 0.0)
}

// Returns the probability of a value that's at most x. A NaN gives NaN.
pub fn Curve.cumulative(self, x: F64) -> F64 {
  if x.is_nan() { return x }
  if x <= @lower { return 0.0 }
  if x >= @upper { return 1.0 }

  // Rounding can leave a sum just outside the range of a probability.
  @mixture.cumulative(x).clamp(0.0, 1.0)
}
