// An island is a run of values whose bumps overlap, and that no other value's bump reaches.
//
// A *position* is a distance from the island's first value along the axis, in bandwidths. Working
// in positions keeps full precision whatever the scale of the sample, even for an outlier so large
// that its whole bump falls between two floats.
import ./axis { Axis }
import ./cell { Cell, Order, cell_width, reach }
import ./grid
import ./sample { Limits, Observation }

// `span` is the position of the last value.
//
// The island runs from `start` to `end`, which are where its bumps fade out or meet a limit. The
// cells are in order, and include the reflections that lie beyond the limits. weight_before[i] is
// the weight of cells[..i], and weight_outside is the part of all that which lies below `start`.
pub type Island {
  axis: Axis,
  origin: F64,
  unit: F64,
  span: F64,
  pub readonly start: F64,
  pub readonly end: F64,
  cells: List<Cell>,
  weight_before: List<F64>,
  weight_outside: F64,
}

// Splits sorted observations into islands. `unit` is the bandwidth.
pub fn split(
  observations: [Observation],
  limits: Limits,
  unit: F64,
  axis: Axis = Axis {},
) -> List<Island> {
  var islands = List<Island>(), first = 0
  for next in 1..=observations.size {
    is_break = next == observations.size
      or axis.distance(observations[next - 1].value, observations[next].value) / unit > 2.0 * reach

    if is_break {
      islands.push(Island(observations[first..next], limits, unit, axis))
      first = next
    }
  }

  islands
}

fn Island.new(observations: [Observation], limits: Limits, unit: F64, axis: Axis) -> Island {
  require not observations.is_empty()

  origin = observations[0].value
  span = axis.distance(origin, observations[observations.size - 1].value) / unit
  lower = axis.distance(origin, limits.lower) / unit
  upper = axis.distance(origin, limits.upper) / unit
  positions = observations.map(observation => axis.distance(origin, observation.value) / unit)
  own = gather_cells(observations, positions)
  cells =
    reflections(own, lower, upper).reversed() + own + reflections(own.reversed(), upper, lower)
  var weight_before: List<F64> = [0.0]
  for index, cell in cells { weight_before.push(weight_before[index] + cell.weight()) }

  start = max(lower, -reach)
  end = min(upper, span + reach)
  var made = Island {
    axis,
    origin,
    unit,
    span,
    start,
    end,
    cells,
    weight_before,
    weight_outside: 0.0,
  }

  made.weight_outside = made.weight_below(start)
  made
}

// Returns the images of the cells that lie beyond `limit` and reach back inside it. Both lists
// begin with the cell that's nearest to that limit. As between two facing mirrors, an image is
// reflected again in the image of the opposite limit, and so on.
fn reflections(cells: [Cell], limit: F64, opposite: F64) -> List<Cell> {
  var images = List<Cell>(), row = copy cells, mirror = limit
  loop {
    row = row.map(cell => cell.mirrored(mirror))
    near = row.filter(image => (image.center - limit).abs() < reach)
    images.extend(near)
    if near.size < row.size { return images }

    row.reverse()
    mirror += limit - opposite
  }
}

fn gather_cells(observations: [Observation], positions: [F64]) -> List<Cell> {
  var cells = List<Cell>(), first = 0
  for next in 1..=positions.size {
    if next < positions.size and positions[next] - positions[first] <= cell_width { continue }

    var cell = Cell((positions[first] + positions[next - 1]) / 2.0)
    for index in first..next { cell.add(positions[index], observations[index].weight) }
    cells.push(cell)
    first = next
  }

  cells
}

pub fn Island.position_of(self, value: F64) -> F64 { @axis.distance(@origin, value) / @unit }

pub fn Island.value_at(self, position: F64) -> F64 { @axis.moved(@origin, position * @unit) }

// Returns two positions such that the height only rises before the first, and only falls after the
// second. They're the outermost values, unless a limit is close enough to reflect those.
pub fn Island.uneven_part(self) -> (F64, F64) {
  (if @start > -reach { @start } else { 0.0 }, if @end < @span + reach { @end } else { @span })
}

// Returns the weight per bandwidth at a position. Like the methods below, it takes only positions
// within the limits.
pub fn Island.height(self, position: F64) -> F64 { @derivative(position, 0) }

pub fn Island.derivative(self, position: F64, order: Order) -> F64 {
  (first, past) = @cells_in_reach(position)
  @cells[first..past].sum(cell => cell.derivative(position, order))
}

pub fn Island.weight(self) -> F64 { @weight_below(@end) }

pub fn Island.weight_below(self, position: F64) -> F64 {
  (first, past) = @cells_in_reach(position)
  partial = @cells[first..past].sum(cell => cell.weight_below(position))
  @weight_before[first] + partial - @weight_outside
}

// Integrates the square of a derivative over the island. The trapezoid rule is exact to rounding at
// this step, since the integrand is smooth, and at each end either fades out or is symmetric.
pub fn Island.roughness(self, order: Order) -> F64 {
  squares = grid.spanning(@start, @end, 0.5).map(position => @derivative(position, order).powi(2))
  steps = squares.size - 1
  (squares.sum() - (squares[0] + squares[steps]) / 2.0) * (@end - @start) / F64(steps)
}

// Returns the range of the cells whose bumps reach a position.
fn Island.cells_in_reach(self, position: F64) -> (Int, Int) {
  first = @cells.partition_point(cell => cell.center + reach <= position)
  count = @cells[first..].partition_point(cell => cell.center - reach < position)
  (first, first + count)
}
