// Returns evenly spaced numbers that begin with `from`, end with `to`, and are at most `max_step`
// apart.
pub fn spanning(from: F64, to: F64, max_step: F64) -> List<F64> {
  steps = ((to - from) / max_step).ceil().to_int(0) else panic("a grid runs forward, and is finite")
  List.filled_by(steps + 1, index => {
    if index == steps { to } else { from + (to - from) * F64(index) / F64(steps) }
  })
}
