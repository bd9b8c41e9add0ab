// A *position* is a place along an island, as a distance along the axis from its first value. It's
// counted in *units*, and a unit is the standard deviation of the bumps that are summed. That's the
// bandwidth, unless `Mixture.new` has capped it between two close limits. Working in positions
// keeps full precision whatever the scale of the sample, even for an outlier so large that its
// whole bump falls between two floats.
//
// An island can be many millions of units long, and one float would leave too few digits for the
// shape of a bump at its far end. So a position is the sum of two: the nearest float, and what that
// leaves over. The distance between two positions is then right to its own last digit.

pub type Position { nearest: F64, rest: F64 }

Position is Ordered

pub fn Position.new(distance: F64) -> Position { Position { nearest: distance, rest: 0.0 } }

// The distance can be infinite, as that to a missing limit is.
pub fn Position.plus(self, distance: F64) -> Position {
  if not (@nearest + distance).is_finite() { return Position(@nearest + distance) }

  sum = exact_sum(@nearest, distance)
  exact_sum(sum.nearest, sum.rest + @rest)
}

pub fn Position.minus(self, other: Position) -> F64 {
  (@nearest - other.nearest) + (@rest - other.rest)
}

// Returns the position that's a share of the way to another.
pub fn Position.toward(self, other: Position, share: F64) -> Position {
  @plus(share * other.minus(self))
}

// This is Knuth's two-sum.
fn exact_sum(a: F64, b: F64) -> Position {
  nearest = a + b
  from_b = nearest - a
  Position { nearest, rest: (a - (nearest - from_b)) + (b - from_b) }
}
