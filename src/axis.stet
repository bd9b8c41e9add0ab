// Measures lengths along the axis that bumps are spread over, which is x or u = ln(x + shift).
//
// It never works out u itself, only the distance from one value to another. That keeps the digits
// of values whose logarithms round alike, and doesn't depend on the caller's unit.

// What the bumps are spread over, and what the density is a probability per unit of.
pub type Scale =
  // Both are x.
  | plain
  // The bumps are spread over u, and the density is per unit of x.
  | log
  // Both are u. This suits a chart with a logarithmic axis, and counting clusters.
  | log_axis

pub data Axis { scale: Scale = :plain, shift: F64 = 0.0 }

pub fn Axis.is_logged(self) -> Bool { @scale != :plain }

// The axis has only the values above this one.
pub fn Axis.floor(self) -> F64 {
  if @is_logged() { 0.0 - @shift } else { -F64.infinity() }
}

// A value that's at or below the floor is infinitely far below any that isn't.
pub fn Axis.distance(self, from: F64, to: F64) -> F64 {
  if @is_logged() { @log_distance(from, to) } else { to - from }
}

fn Axis.log_distance(self, from: F64, to: F64) -> F64 {
  (base, top) = (max(from + @shift, 0.0), max(to + @shift, 0.0))
  ratio = top / base
  if 0.5 < ratio < 2.0 { return ((to - from) / base).log1p() }

  if F64.smallest_normal() <= ratio < F64.infinity() { ratio.ln() } else { top.ln() - base.ln() }
}

// Returns the value that's at a distance from another.
pub fn Axis.moved(self, from: F64, distance: F64) -> F64 {
  if not @is_logged() { return from + distance }
  if distance.abs() < 0.5 { return from + (from + @shift) * distance.expm1() }

  @above_floor(from, distance) - @shift
}

// Returns x + shift, for the x that's at a distance from a value.
pub fn Axis.above_floor(self, from: F64, distance: F64) -> F64 {
  factor = distance.exp()
  if F64.smallest_normal() <= factor < F64.infinity() { return (from + @shift) * factor }

  // The whole factor can be out of range when the result isn't, and so can its square root. Shorter
  // moves can't go in steps, since one that ended among the smallest floats would lose its digits.
  step = (distance / 4.0).exp()
  (from + @shift) * step * step * step * step
}
