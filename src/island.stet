// An island is a run of values whose bumps overlap, and that no other value's bump reaches.
// A place along it is a Position, which is counted in units.
//
// A *height* is weight per unit. On :log it's tilted, as tilt.stet explains.
import ./axis { Axis }
import ./cell { Bump, Cell, Order, cell_width, reach }
import ./grid
import ./position { Position }
import ./ruler { Ruler }
import ./sample { Limits, Observation }
import ./tilt { Tilt }

// A chart ends this many units past the outermost peaks, where a bump has 0.03% of its height.
const visible_reach = 4.0

// `span` is the position of the last value. `reach_down` is the tilt's, which every reading needs.
//
// The island runs from `start` to `end`, which are where its bumps fade out or meet a limit. The
// cells are in order, and include the reflections that lie beyond the limits. weight_before[i] is
// the weight of cells[..i], and weight_outside is the part of all that which lies below `start`.
pub type Island {
  ruler: Ruler,
  span: Position,
  tilt: Tilt,
  reach_down: F64,
  pub readonly start: Position,
  pub readonly end: Position,
  cells: List<Cell>,
  weight_before: List<F64>,
  weight_outside: F64,
}

// Splits sorted observations into islands, whose bumps are `unit` wide.
pub fn split(
  observations: [Observation],
  limits: Limits,
  unit: F64,
  axis: Axis = Axis {},
) -> List<Island> {
  tilt = Tilt(axis, unit, limits.lower, observations[observations.size - 1].value)
  widest_gap = reach + tilt.reach_down()

  var islands = List<Island>(), first = 0
  for next in 1..=observations.size {
    is_break = next == observations.size
      or axis.distance(observations[next - 1].value, observations[next].value) / unit > widest_gap

    if is_break {
      islands.push(Island(observations[first..next], limits, unit, axis, tilt))
      first = next
    }
  }

  islands
}

fn Island.new(
  observations: [Observation],
  limits: Limits,
  unit: F64,
  axis: Axis,
  tilt: Tilt,
) -> Island {
  require not observations.is_empty()

  // A cell's series has to be accurate at its peak, and the further off that is, the narrower the
  // cell has to be.
  var ruler = Ruler(axis, unit, observations[0].value)
  own = gather_cells(observations, edit ruler, cell_width / max(tilt.lean(), 1.0))

  span = ruler.position_of(observations[observations.size - 1].value)
  (lower, upper) = (ruler.position_of(limits.lower), ruler.position_of(limits.upper))
  reach_down = tilt.reach_down()
  below = reflections(own, lower, upper, reach_down)
  above = reflections(own.reversed(), upper, lower, reach_down)
  cells = below.reversed() + own + above
  var weight_before: List<F64> = [0.0]
  for index, cell in cells { weight_before.push(weight_before[index] + cell.weight()) }

  start = max(lower, Position(-reach_down))
  end = min(upper, span.plus(reach))
  var made = Island {
    ruler,
    span,
    tilt,
    reach_down,
    start,
    end,
    cells,
    weight_before,
    weight_outside: 0.0,
  }

  made.weight_outside = made.weight_below(start)
  made
}

// Returns the images of the cells that lie beyond `limit`, by less than `depth`. Both lists
// begin with the cell that's nearest to that limit. As between two facing mirrors, an image is
// reflected again in the image of the opposite limit, and so on.
fn reflections(cells: [Cell], limit: Position, opposite: Position, depth: F64) -> List<Cell> {
  var images = List<Cell>(), row = copy cells, mirror = limit
  loop {
    row = row.map(cell => cell.mirrored(mirror))
    near = row.filter(image => image.center.minus(limit).abs() < depth)
    images.extend(near)
    if near.size < row.size { return images }

    row.reverse()
    mirror = mirror.plus(limit.minus(opposite))
  }
}

// The first value in each cell gets a mark on the ruler.
fn gather_cells(observations: [Observation], edit ruler: Ruler, width: F64) -> List<Cell> {
  var cells = List<Cell>(), bumps = List<Bump>(), first = 0
  while first < observations.size {
    mark = observations[first].value
    bumps.clear()
    for observation in observations[first..] {
      offset = ruler.distance(mark, observation.value)
      if offset > width { break }
      bumps.push(Bump { offset, weight: observation.weight })
    }

    middle = bumps[bumps.size - 1].offset / 2.0
    for edit bump in bumps { bump.offset -= middle }
    cells.push(Cell(ruler.mark(mark).plus(middle), bumps))
    first += bumps.size
  }

  cells
}

pub fn Island.position_of(self, value: F64) -> Position { @ruler.position_of(value) }

pub fn Island.value_at(self, position: Position) -> F64 { @ruler.value_at(position) }

// Returns two positions such that the height only rises before the first, and only falls after the
// second. They're the first value's peak and the last value, unless a limit is close enough to
// reflect those.
pub fn Island.uneven_part(self) -> (Position, Position) {
  first = if @start > Position(-@reach_down) { @start } else { Position(0.0 - @tilt.lean()) }
  (first, if @end < @span.plus(reach) { @end } else { @span })
}

// Before this position and after the next, the island is too low to show on a chart.
pub fn Island.visible_start(self) -> Position { max(@start, @uneven_part().0.plus(-visible_reach)) }

pub fn Island.visible_end(self) -> Position { min(@end, @uneven_part().1.plus(visible_reach)) }

pub fn Island.is_tilted(self) -> Bool { @tilt is :leaning(_) }

pub fn Island.above_floor_at(self, position: Position) -> F64 { @ruler.above_floor_at(position) }

// Like the methods below, this takes only positions within the limits.
pub fn Island.height(self, position: Position) -> F64 { @derivative(position, 0) }

pub fn Island.derivative(self, position: Position, order: Order) -> F64 {
  if not @is_tilted() { return @bumps_derivative(position, order) }

  tilt.derivative(@ruler, position, order, k => @bumps_derivative(position, k))
}

fn Island.bumps_derivative(self, position: Position, order: Order) -> F64 {
  (first, past) = @cells_in_reach(position)
  @cells[first..past].sum(cell => cell.derivative(position, order))
}

pub fn Island.weight(self) -> F64 { @weight_below(@end) }

pub fn Island.weight_below(self, position: Position) -> F64 {
  (first, past) = @cells_in_reach(position)
  partial = @cells[first..past].sum(cell => cell.weight_below(position))
  @weight_before[first] + partial - @weight_outside
}

// Integrates the square of a derivative over the island. The trapezoid rule is exact to rounding at
// this step, since the integrand is smooth, and at each end either fades out or is symmetric.
pub fn Island.roughness(self, order: Order) -> F64 {
  squares = grid.spanning(@start, @end, 0.5).map(position => @derivative(position, order).powi(2))
  steps = squares.size - 1
  (squares.sum() - (squares[0] + squares[steps]) / 2.0) * @end.minus(@start) / F64(steps)
}

// Returns the range of the cells whose bumps reach a position. One that's reflected at the lower
// limit reaches as far up as the others do down.
fn Island.cells_in_reach(self, position: Position) -> (Int, Int) {
  first = @cells.partition_point(cell => position.minus(cell.center) >= @reach_down)
  count = @cells[first..].partition_point(cell => cell.center.minus(position) < @reach_down)
  (first, first + count)
}
