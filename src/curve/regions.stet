// Reports the densest part of the curve as intervals, and checks what they hold.

part of curve

// The density is at most `threshold` outside the intervals, and at least `threshold` in them, apart
// from what round ends add. `probability` is what they hold, by the curve's `cumulative`.
pub data Region { intervals: List<Interval>, threshold: F64, probability: Share }

// Returns the narrowest region that holds the given probability. Its intervals are sorted and
// disjoint. If the curve is flat at the threshold, several regions tie, and this is one of them.
// On :log_axis, it's the narrowest in ln(x + shift).
//
// For a label, pass `places` to widen it until its ends have that many decimal places. An end still
// stops at a limit or the floor, even one that isn't round.
pub fn Curve.highest_density_region(self, probability: Share, places: Places? = none) -> Region {
  claim intervals.are_sorted_and_disjoint(result.intervals)
  claim intervals.lie_within(result.intervals, @least(), @upper)
  claim is_density(result.threshold)
  claim result.probability
    == result.intervals
      .sum(interval => @cumulative(interval.high) - @cumulative(interval.low))
      .clamp(0.0, 1.0)

  // The search isn't proved, so these two hold because its answer is checked.
  claim result.intervals.is_empty() == (probability == 0.0)
  claim result.intervals.sum(interval => @cumulative(interval.high) - @cumulative(interval.low))
    >= probability - (1e-9 + 1e-15 * F64(result.intervals.size))

  part = densest.part(@mixture, probability)
  narrowest = @intervals_of(part.stretches)
  joined = if places is some(count) { @with_round_ends(narrowest, count) } else { narrowest }
  held = joined.sum(interval => @cumulative(interval.high) - @cumulative(interval.low))

  // That sum rounds at each interval.
  slack = 1e-9 + 1e-15 * F64(joined.size)
  if not (held >= probability - slack) or joined.is_empty() != (probability == 0.0) {
    panic("the densest part holds the probability that was asked for")
  }

  Region {
    intervals: joined,
    threshold: @mixture.density_of(part.level),
    // As in `cumulative`, rounding can leave the sum just outside the range of a probability.
    probability: held.clamp(0.0, 1.0),
  }
}

fn Curve.intervals_of(self, stretches: [Stretch]) -> List<Interval> {
  claim intervals.are_sorted_and_disjoint(result) and intervals.lie_within(result, @least(), @upper)

  // Nothing that the search found is lost on the way out.
  claim every stretch in stretches {
    if stretch.from < stretch.to {
      @mixture.islands.get(stretch.island) is some(island)
        and intervals.contain(result, @bounds().enclosing(island, stretch.from, stretch.to))
    }
  }

  wide = stretches.filter(stretch => stretch.from < stretch.to)
  intervals.union(
    wide.map(
      stretch => @bounds().enclosing(@mixture.islands[stretch.island], stretch.from, stretch.to)
    )
  )
}
