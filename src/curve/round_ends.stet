// Widens a region until its ends are round numbers, for a label.

part of curve

// Moves each end outward to a round number, but not past a limit, and joins the intervals that
// meet.
fn Curve.with_round_ends(self, narrowest: [Interval], places: Places) -> List<Interval> {
  proved require intervals.lie_within(narrowest, @least(), @upper)

  claim intervals.are_sorted_and_disjoint(result) and intervals.lie_within(result, @least(), @upper)
  claim every interval in narrowest { intervals.contain(result, interval) }

  intervals.union(narrowest.map(interval => Interval {
    low: decimals.round_down(interval.low, places).clamp(@least(), @upper),
    high: decimals.round_up(interval.high, places).clamp(@least(), @upper),
  }))
}

pub proof fn round_ends_drop_nothing(curve: Curve, probability: Share, places: Places) {
  claim if curve.highest_density_region(probability) returns narrowest {
    if curve.highest_density_region(probability, places) returns rounded {
      rounded.threshold == narrowest.threshold
        and every interval in narrowest.intervals { intervals.contain(rounded.intervals, interval) }
    }
  }
}
