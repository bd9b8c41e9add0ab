// The numbers from low to high, including both.
pub data Interval { low: F64, high: F64 } where low <= high

pub spec fn are_sorted_and_disjoint(intervals: [Interval]) -> Bool {
  every j in 0..intervals.size {
    every i in 0..j { intervals[i].high < intervals[j].low }
  }
}

pub spec fn lie_within(intervals: [Interval], lower: F64, upper: F64) -> Bool {
  every interval in intervals { lower <= interval.low and interval.high <= upper }
}

pub spec fn cover(intervals: [Interval], x: F64) -> Bool {
  any interval in intervals { interval.low <= x <= interval.high }
}

pub spec fn contain(intervals: [Interval], piece: Interval) -> Bool {
  any interval in intervals { interval.low <= piece.low and piece.high <= interval.high }
}

// Returns the same set of numbers as intervals that are sorted, and don't overlap or touch.
pub fn union(pieces: [Interval]) -> List<Interval> {
  claim are_sorted_and_disjoint(result)
  claim every interval in result {
    pieces.any(piece => piece.low == interval.low)
      and pieces.any(piece => piece.high == interval.high)
  }

  // No piece is lost, and no gap between pieces is filled.
  claim every piece in pieces { contain(result, piece) }
  claim every interval in result {
    every x: F64 {
      if interval.low <= x <= interval.high { cover(pieces, x) }
    }
  }

  sorted = pieces.sorted_by(piece => piece.low)

  var joined = List<Interval>()
  for index, piece in sorted {
    invariant every i in 0..index { contain(joined, sorted[i]) }
    invariant every interval in joined {
      every i in index..sorted.size { interval.low <= sorted[i].low }
    }

    if edit joined.last() is some(last) and piece.low <= last.high {
      if piece.high > last.high { last.high = piece.high }
    } else {
      joined.push(piece)
    }
  }

  joined
}
