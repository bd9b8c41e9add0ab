// Sums the bumps of neighboring values as one series, so that the cost of reading a curve doesn't
// depend on how many values it has. This is the Hermite expansion of the fast Gauss transform:
//
//     normal(u - d) = normal(u) * sum over k of He_k(u) * d^k / k!
//
// Positions count in units of a bump's width, so each bump is the standard normal density.
import math { tau }
import ./halves
import ./position { Position }

// A bump is taken as zero from this distance on. Less than 1e-17 of its weight lies beyond.
pub const reach = 9.0

// The values in a cell are at most this far apart. At that width, the terms that the series leaves
// out are smaller than rounding errors, so the two constants have to change together.
pub const cell_width = 0.5
const term_count = 16

// Which derivative of the density to take. Order 0 is the density itself.
pub type Order = Int where 0 <= it <= 3

const reciprocals: List<F64> = List.filled_by(term_count, k => 1.0 / F64(k + 1))

// moments[k] is the sum of weight * offset^k / k! over the cell's values.
type Moments = [F64; term_count]

pub type Cell { pub readonly center: Position, moments: Moments }

// The offset is from a cell's center, and has to be within half of cell_width.
pub data Bump { offset: F64, weight: F64 }

pub fn Cell.new(center: Position, bumps: [Bump]) -> Cell {
  Cell { center, moments: halves.sum(bumps, moments_of, add_moments) }
}

fn moments_of(bumps: [Bump]) -> Moments {
  var moments = [0.0; term_count]
  for bump in bumps {
    var term = bump.weight
    for k in 0..term_count {
      moments[k] += term
      term *= bump.offset * reciprocals[k]
    }
  }

  moments
}

fn add_moments(left: Moments, right: Moments) -> Moments {
  var both = left
  for k in 0..term_count { both[k] += right[k] }
  both
}

pub fn Cell.mirrored(self, mirror: Position) -> Cell {
  var image = Cell { center: mirror.plus(mirror.minus(@center)), moments: @moments }
  for k in 1..term_count by 2 { image.moments[k] = -@moments[k] }
  image
}

pub fn Cell.weight(self) -> F64 { @moments[0] }

// Returns a derivative of the sum of the cell's bumps, at a position that's within reach.
pub fn Cell.derivative(self, position: Position, order: Order) -> F64 {
  distance = position.minus(@center)
  size = normal_density(distance) * hermite_sum(@moments, distance, order)
  if order % 2 == 0 { size } else { -size }
}

// Returns how much of the cell's weight lies below a position that's within reach.
pub fn Cell.weight_below(self, position: Position) -> F64 {
  distance = position.minus(@center)
  correction = normal_density(distance) * hermite_sum(@moments[1..], distance, 0)
  @weight() * normal_cumulative(distance) - correction
}

// Returns the sum of coefficients[k] * He_(k + first_degree)(x).
fn hermite_sum(coefficients: [F64], x: F64, first_degree: Order) -> F64 {
  var previous = 0.0, current = 1.0, sum = 0.0
  for degree in 0..first_degree + coefficients.size {
    if degree >= first_degree { sum += coefficients[degree - first_degree] * current }
    (previous, current) = (current, x * current - F64(degree) * previous)
  }

  sum
}

fn normal_density(x: F64) -> F64 { (-0.5 * x * x).exp() / tau.sqrt() }

fn normal_cumulative(x: F64) -> F64 { 0.5 * (-x / F64.sqrt(2.0)).erfc() }
