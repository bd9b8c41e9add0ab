type Small = Int where 0 <= it <= 12

fn covers(intervals: [Interval], x: F64) -> Bool {
  intervals.any(interval => interval.low <= x <= interval.high)
}

test "a union covers the same numbers, with sorted and disjoint intervals" (
  ends: List<(Small, Small)>,
) {
  pieces = ends.map(((a, b)) => Interval { low: F64(min(a, b)), high: F64(max(a, b)) })
  joined = union(pieces)
  for index in 1..joined.size { expect joined[index - 1].high < joined[index].low }
  for half in 0..=24 {
    expect covers(joined, F64(half) / 2.0) == covers(pieces, F64(half) / 2.0)
  }
}
