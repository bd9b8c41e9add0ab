// Converts an island's positions back to values, which never leave the curve's bounds.
import ./intervals { Interval }
import ./island { Island }
import ./position { Position }

// The least and the greatest value that a curve can return.
pub type Bounds { pub readonly least: F64, pub readonly upper: F64 } where least <= upper

pub fn Bounds.new(lower: F64, upper: F64, floor: F64) -> Bounds {
  Bounds { least: if lower < floor { floor } else { lower }, upper }
}

// Converts a range of positions to values. It rounds outward, so that no probability is lost where
// the floats are coarse beside the bandwidth.
pub fn Bounds.enclosing(self, island: Island, from: Position, to: Position) -> Interval {
  claim @least <= result.low <= @value_at(island, from)
  claim @value_at(island, to) <= result.high <= @upper

  // Rounding can swap the values of two positions that are very close.
  (first, last) = (@value_at(island, from), @value_at(island, to))
  var low = min(first, last), high = max(first, last)
  if island.position_of(low) > from { low = low.nextafter(@least) }
  if island.position_of(high) < to { high = high.nextafter(@upper) }
  Interval { low, high }
}

// Converts a position back to a value. Rounding never moves it off a limit, or past one.
pub fn Bounds.value_at(self, island: Island, position: Position) -> F64 {
  claim @least <= result <= @upper

  if position <= island.position_of(@least) { return @least }
  if position >= island.position_of(@upper) { return @upper }

  value = island.value_at(position)
  if value.is_nan() { panic("a position is a number") }

  value.clamp(@least, @upper)
}
