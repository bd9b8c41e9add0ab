// Chooses the points that a chart draws its line through.

part of curve

// Points on a chart are at most this many units apart, wherever the curve isn't zero.
const max_chart_step = 0.125

pub data Point { x: F64, density: F64 }

// Returns points to join with lines, from left to right. They skip the gaps in the sample, so
// unlike an even grid, they can't step over a peak when an outlier stretches the axis.
pub fn Curve.points(self) -> List<Point> {
  claim not result.is_empty()
  claim every point in result { @least() <= point.x <= @upper and is_density(point.density) }
  claim every point in result { point.density == @density(point.x) }
  claim every i in 1..result.size { result[i - 1].x < result[i].x }

  var points = List<Point>()
  for index, island in @mixture.islands {
    from = if index == 0 { island.visible_start() } else { island.start }
    to = if index == @mixture.islands.size - 1 { island.visible_end() } else { island.end }
    ends = @bounds().enclosing(island, from, to)
    positions = grid.spanning(from, to, chart_step(island, @mixture.unit))
    inner = positions[1..positions.size - 1].map(position => @bounds().value_at(island, position))
    for x in [ends.low] + inner + [ends.high] {
      if points.last() is some(previous) and x <= previous.x { continue }
      points.push(Point { x, density: @density(x) })
    }
  }

  points
}

// On :log, points that are evenly spaced in u are joined by lines that are straight in x. For a
// step of s units of h, that changes the area by up to s^2 * (h / 5 + h^2 / 6), which this
// keeps under 7e-5. That's also close enough for the line to follow the curve as well as on other
// scales.
fn chart_step(island: Island, unit: F64) -> F64 {
  if not island.is_tilted() { return max_chart_step }

  max_chart_step / (1.0 + 100.0 * unit + 40.0 * unit * unit).sqrt()
}
