// The numbers from low to high, including both.
pub data Interval { low: F64, high: F64 } where low <= high

// Returns the same set of numbers as intervals that are sorted, and don't overlap or touch.
pub fn union(pieces: [Interval]) -> List<Interval> {
  var joined = List<Interval>()
  for piece in pieces.sorted_by(piece => piece.low) {
    if edit joined.last() is some(last) and piece.low <= last.high {
      if piece.high > last.high { last.high = piece.high }
    } else {
      joined.push(piece)
    }
  }

  joined
}
