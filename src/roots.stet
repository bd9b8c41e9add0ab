// Finds where a function of one number crosses zero.

// Returns two points that are at most `tolerance` apart, or are neighboring floats, with a root of
// f between them. f has to be below zero at `below` and not at `above`, which can be in either
// order, and the same holds for the two results.
pub fn narrow<E>(below: F64, above: F64, tolerance: F64, f: fn(F64) -> F64 fails E) -> (F64, F64)
    fails E {
  var negative = End { at: below, value: f(below) }, positive = End { at: above, value: f(above) }
  var was_negative: Bool? = none, slow_steps = 0, width_to_halve = (above - below).abs()
  loop {
    width = (positive.at - negative.at).abs()
    middle = negative.at + (positive.at - negative.at) / 2.0
    if not (width > tolerance) or middle == negative.at or middle == positive.at { break }

    if width <= width_to_halve / 2.0 { (width_to_halve, slow_steps) = (width, 0) }
    slow_steps += 1
    at = if slow_steps > max_slow_steps {
      middle
    } else {
      secant(negative, positive, tolerance) else middle
    }

    // This is the Illinois method. An end that stays twice is given less say, so both close in.
    value = f(at)
    is_negative = value < 0.0
    damping = if was_negative == is_negative { 0.5 } else { 1.0 }
    if is_negative {
      negative = End { at, value }
      positive.value *= damping
    } else {
      positive = End { at, value }
      negative.value *= damping
    }

    was_negative = is_negative
  }

  (negative.at, positive.at)
}

// If this many steps haven't halved the interval, the next one bisects it.
const max_slow_steps = 3

type End { at: F64, value: F64 }

// Returns where the line through the ends crosses zero, if that's strictly between them. It keeps
// half of the tolerance from each, so that once one end has found the root, the other jumps to it.
fn secant(negative: End, positive: End, tolerance: F64) -> F64? {
  share = negative.value / (negative.value - positive.value)
  (low, high) = (min(negative.at, positive.at), max(negative.at, positive.at))
  crossing = negative.at + share * (positive.at - negative.at)
  at = crossing.clamp(low + tolerance / 2.0, high - tolerance / 2.0)
  if low < at < high { at } else { none }
}
