// A smooth density, and the questions that a caller can ask of it.
import ./mixture { Mixture }
import ./problem { Problem }
import ./sample { Sample }

pub type Curve {
  // The standard deviation of each bump.
  pub readonly bandwidth: F64,
  mixture: Mixture,
}

// This isn't a method, since the package's users can call those.
pub fn new(sample: Sample, bandwidth: F64) -> Curve fails Problem {
  Curve { bandwidth, mixture: Mixture(sample, bandwidth) }
}

// Returns the probability per unit of x. A NaN gives NaN.
pub fn Curve.density(self, x: F64) -> F64 {
  if x.is_nan() { return x }

  // Rounding can leave a sum just under zero where the weights are close to underflow.
  max(@mixture.density(x), 0.0)
}

// Returns the probability of a value that's at most x. A NaN gives NaN.
pub fn Curve.cumulative(self, x: F64) -> F64 {
  if x.is_nan() { return x }

  // Rounding can leave a sum just outside the range of a probability.
  @mixture.cumulative(x).clamp(0.0, 1.0)
}
