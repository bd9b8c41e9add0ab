// Divides an island into hills, each of which rises to one peak and then falls.
import ./cell { Order }
import ./grid
import ./island { Island }
import ./mixture { Mixture }
import ./position { Position }
import ./roots

// Heights that differ by under this share may differ only by rounding, so no answer may depend on
// which is higher. Each of the four thresholds below follows from it.
const noise = 1e-10

// A dip parts two hills only if it's deeper than this share of the island's tallest spot, or on
// :log, of the lower of its two sides.
const least_dip = noise

// A hill's top is all of it that's within this share of its summit.
const top_share = noise

// A derivative whose change between two spots is under this share of their height is flat there.
// Spots are close, so a peak or a dip that hides in such a step is at most about that share too,
// and a hundredth keeps it well under the least dip that counts.
const flat_change = 0.01 * noise

// A peak that's less prominent than this isn't a mode. A hill is judged within its own island, so
// this is what leaves out one that's next to nothing beside the whole curve's highest.
pub const least_prominence = noise

// Positions are found to within this many units.
const position_precision = 1e-12

// The scan reads the curve at least this often, in units.
const scan_step = 0.25

pub data Spot { position: Position, height: F64 }

// A hill whose peak is at a limit has only one slope, so its peak is also its start or its end.
// Each spot always has the island's own height at its position.
pub data Hill {
  start: Spot,

  // Where the hill's mode is. On a flat top that's the middle, which needn't be the highest spot.
  peak: Spot,
  end: Spot,

  // The greatest height, which is only for ranking hills. It's the peak's, unless the top is flat.
  summit: F64,
}

// A hill of mixture.islands[island].
pub data PlacedHill { island: Size, hill: Hill }

// Returns the hills of all of a mixture's islands, from left to right.
pub fn row_of(mixture: Mixture) -> List<PlacedHill> {
  var row = List<PlacedHill>()
  for index, island in mixture.islands {
    for hill in find(island) { row.push(PlacedHill { island: index, hill }) }
  }

  row
}

// Returns an island's hills in order. There's at least one, and together they cover the island.
pub fn find(island: Island) -> List<Hill> {
  spots = outline(island)
  tallest = highest(spots).height

  // `top` is the highest spot since the hill's start, and `dip` is the lowest since `top`.
  var hills = List<Hill>(), start = 0, top = 0, dip = 0
  for index, spot in spots {
    if spot.height < spots[dip].height { dip = index }

    // A region may need a tilted hill however low it is, so that's judged by its own height.
    rim = min(spots[top].height, spot.height)
    least_step = least_dip * if island.is_tilted() { rim.abs() } else { tallest }
    if rim - spots[dip].height > least_step {
      hills.push(hill_of(island, spots[start..dip + 1]))
      (start, top, dip) = (dip, index, index)
    } else if spot.height > spots[top].height {
      (top, dip) = (index, index)
    }
  }

  hills.push(hill_of(island, spots[start..]))
  hills
}

fn hill_of(island: Island, spots: [Spot]) -> Hill {
  Hill {
    start: spots[0],
    peak: peak_of(island, spots),
    end: spots[spots.size - 1],
    summit: highest(spots).height,
  }
}

// Rounding decides which spot of a flat top is the highest, so such a peak is put in the middle.
// A top that meets just one limit goes on in the reflection, and so its middle is that limit.
fn peak_of(island: Island, spots: [Spot]) -> Spot {
  best = highest(spots)
  top = spots.filter(spot => spot.height >= best.height * (1.0 - top_share))
  (first, last) = (top[0], top[top.size - 1])
  meets_lower = first.position == island.start
  meets_upper = last.position == island.end
  if meets_lower != meets_upper {
    return if meets_lower { first } else { last }
  }

  if not meets_lower and last.position.minus(first.position) < scan_step { return best }

  spot_at(island, first.position.toward(last.position, 0.5))
}

fn highest(spots: [Spot]) -> Spot {
  spots.max_by(spot => spot.height) else panic("a hill has at least one spot")
}

fn spot_at(island: Island, position: Position) -> Spot {
  Spot { position, height: island.height(position) }
}

// Returns spots from the island's start to its end, between which the height only rises or falls.
//
// A grid alone would miss a peak and a dip that lie within one step. But between two zeros of one
// derivative lies a zero of the next, so adding the zeros of the higher ones first separates them.
fn outline(island: Island) -> List<Spot> {
  (from, to) = island.uneven_part()
  positions = [island.start] + grid.spanning(from, to, scan_step) + [island.end]
  coarse = positions.map(position => spot_at(island, position))
  with_zeros(island, with_zeros(island, with_zeros(island, coarse, 3), 2), 1)
}

// Adds a spot wherever a derivative changes sign between two neighbors.
fn with_zeros(island: Island, spots: [Spot], order: Order) -> List<Spot> {
  derivatives = spots.map(spot => island.derivative(spot.position, order))
  var refined: List<Spot> = [spots[0]]
  for right in 1..spots.size {
    left = right - 1
    (below, above) = if derivatives[left] < 0.0 { (left, right) } else { (right, left) }

    // Where the curve is flat, the sign changes at random, and isn't worth following.
    is_flat = derivatives[above] - derivatives[below] < flat_change * spots[left].height
    if derivatives[below] < 0.0 <= derivatives[above] and not is_flat {
      zero =
        root_between(spots[below], spots[above], position => island.derivative(position, order))
      refined.push(spot_at(island, zero))
    }

    refined.push(spots[right])
  }

  refined
}

// Returns where f crosses zero, on the side where it isn't below. The search is over distances from
// `above`, so it's as precise at the far end of an island as at its start.
pub fn root_between(below: Spot, above: Spot, f: fn(Position) -> F64) -> Position {
  farthest = below.position.minus(above.position)
  (_, distance) = roots.narrow(farthest, 0.0, position_precision, distance => {
    f(above.position.plus(distance))
  })

  above.position.plus(distance)
}
