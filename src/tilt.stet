// What the :log scale does to a bump.
//
// There the density is per unit of x, so the bumps over u are divided by x + shift, which is
// exp(u). That *tilts* the curve. Each bump keeps its shape, but one whose width is h peaks h units
// below its value. And a hill can be next to nothing beside another, and still have as much weight.
import ./axis { Axis }
import ./cell { Order, reach }
import ./position { Position }
import ./ruler { Ruler }

// This distance in u is 260 powers of ten, which leaves room among the floats for the sample
// itself.
const deepest = 600.0

pub type Tilt =
  // Heights are the bumps' own, as on the other two scales.
  | upright
  // Heights are divided by x + shift. The number is the *lean*: how many units below its value a
  // bump's peak is looked for.
  | leaning(F64)

// The lean is the bumps' width, unless even the highest value's would then peak past the lower
// limit. No bump needs following past that, and wide ones would take many reflections.
pub fn Tilt.new(axis: Axis, unit: F64, lower: F64, highest: F64) -> Tilt {
  if axis.scale != :log { return :upright }

  :leaning(min(unit, axis.distance(lower, highest) / unit))
}

pub fn Tilt.lean(self) -> F64 {
  if self is :leaning(lean) { lean } else { 0.0 }
}

// Returns how many units below its value a bump is as low as it is at `reach` above. A very wide
// one stops short of that, at `deepest`, but never within `reach` of its peak.
pub fn Tilt.reach_down(self) -> F64 {
  :leaning(lean) = self else return reach

  // The lean is the bumps' width, so it's also a unit's length in u. If the lower limit has cut it
  // short, that length is too small, but does no harm: either answer is more than the lean, and so
  // takes every bump past the limit, where the curve ends.
  unit_in_u = lean
  mirrored = reach + 2.0 * lean
  if mirrored * unit_in_u <= deepest { mirrored } else { max(deepest / unit_in_u, reach + lean) }
}

// Returns a derivative of a tilted height, given those of the bumps' sum at the same position. This
// is the product rule, for that sum times exp(-unit * position).
pub fn derivative(
  ruler: Ruler,
  position: Position,
  order: Order,
  of_bumps: fn(Order) -> F64,
) -> F64 {
  var sum = 0.0, coefficient = 1.0
  for k in reverse 0..=order {
    sum += coefficient * of_bumps(k)
    coefficient *= -ruler.unit * F64(k) / F64(order - k + 1)
  }

  // Far below the island, x + shift can be zero too.
  if sum == 0.0 { 0.0 } else { sum / ruler.above_floor_at(position) }
}
