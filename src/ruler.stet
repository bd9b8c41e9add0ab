// Converts between an island's values and its positions.
//
// A long distance is rounded by more than a bump can bear, so the ruler only measures short ones.
// It has marks all along the island. Each is placed by its distance from the one before, and any
// other value by its distance from the last mark below it.
import ./axis { Axis }
import ./position { Position }

type Mark { value: F64, position: Position }

// `unit` is how long one unit of position is along the axis. The marks ascend.
pub type Ruler { axis: Axis, pub readonly unit: F64, marks: List<Mark> } where marks.size > 0

pub fn Ruler.new(axis: Axis, unit: F64, origin: F64) -> Ruler {
  Ruler { axis, unit, marks: [Mark { value: origin, position: Position(0.0) }] }
}

// Makes sure that there's a mark at a value, and returns its position. The value can't be below the
// last mark.
pub fn Ruler.mark(edit self, value: F64) -> Position {
  last = @marks[@marks.size - 1]
  position = last.position.plus(@distance(last.value, value))
  if value > last.value { @marks.push(Mark { value, position }) }
  position
}

// Returns the distance in units from one value to another.
pub fn Ruler.distance(self, from: F64, to: F64) -> F64 { @axis.distance(from, to) / @unit }

pub fn Ruler.position_of(self, value: F64) -> Position {
  near = @last_mark(mark => mark.value <= value)
  near.position.plus(@distance(near.value, value))
}

pub fn Ruler.value_at(self, position: Position) -> F64 {
  near = @last_mark(mark => mark.position <= position)
  @axis.moved(near.value, position.minus(near.position) * @unit)
}

// Returns x + shift at a position.
pub fn Ruler.above_floor_at(self, position: Position) -> F64 {
  near = @last_mark(mark => mark.position <= position)
  @axis.above_floor(near.value, position.minus(near.position) * @unit)
}

// The first mark also serves for all that's below it.
fn Ruler.last_mark(self, is_passed: fn(Mark) -> Bool) -> Mark {
  @marks[@marks[1..].partition_point(is_passed)]
}
