// The numbers from low to high, including both.
pub data Interval { low: F64, high: F64 } where low <= high

pub spec fn are_sorted_and_disjoint(intervals: [Interval]) -> Bool {
  every j in 0..intervals.size {
    every i in 0..j { intervals[i].high < intervals[j].low }
  }
}

pub spec fn lie_within(intervals: [Interval], lower: F64, upper: F64) -> Bool {
  every interval in intervals { lower <= interval.low and interval.high <= upper }
}

// Returns the same set of numbers as intervals that are sorted, and don't overlap or touch.
pub fn union(pieces: [Interval]) -> List<Interval> {
  claim are_sorted_and_disjoint(result)
  claim every interval in result {
    pieces.any(piece => piece.low == interval.low)
      and pieces.any(piece => piece.high == interval.high)
  }

  var joined = List<Interval>()
  for piece in pieces.sorted_by(piece => piece.low) {
    if edit joined.last() is some(last) and piece.low <= last.high {
      if piece.high > last.high { last.high = piece.high }
    } else {
      joined.push(piece)
    }
  }

  joined
}
