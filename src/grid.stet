import ./position { Position }

// Returns evenly spaced positions that begin with `from`, end with `to`, and are at most `max_step`
// apart.
pub fn spanning(from: Position, to: Position, max_step: F64) -> List<Position> {
  length = to.minus(from)
  steps = (length / max_step).ceil().to_int(0) else panic("a grid runs forward, and is finite")
  List.filled_by(steps + 1, index => {
    if index == steps { to } else { from.plus(length * F64(index) / F64(steps)) }
  })
}
