// A smooth density, and the questions that a caller can ask of it.
import ./axis { Axis }
import ./bounds { Bounds }
import ./decimals { Places }
import ./densest { Stretch }
import ./grid
import ./hills { Hill }
import ./intervals { Interval }
import ./island { Island }
import ./mixture { Mixture, ScaleOutOfRange, is_density }
import ./position { Position }
import ./prominence
import ./sample { Limits, Sample }

// A chart ends this many bandwidths past the outermost values, where a bump has 0.03% of its
// height.
const chart_margin = 4.0

// Points on a chart are at most this many bandwidths apart, wherever the curve isn't zero.
const max_chart_step = 0.125

// This many halvings find any one float among them all.
const float_bits = 64

pub type Curve {
  // The standard deviation of each bump.
  pub readonly bandwidth: F64,
  pub readonly lower: F64,
  pub readonly upper: F64,

  // The curve has nothing at or below this. It's -shift on a log scale, and -infinity on the plain.
  pub readonly floor: F64,
  mixture: Mixture,
} where lower <= upper and floor < upper

pub type Share = F64 where 0.0 <= it <= 1.0

// A peak of the density. Its prominence is how far one has to descend from it to reach a higher
// peak, as a share of the highest peak's density. The highest peak's prominence is 1.
pub data Mode { x: F64, density: F64, prominence: F64 }

// The density is at most `threshold` outside the intervals, and at least `threshold` in them, apart
// from what round ends add. `probability` is what they hold, by the curve's `cumulative`.
pub data Region { intervals: List<Interval>, threshold: F64, probability: Share }

pub data Point { x: F64, density: F64 }

// This isn't a method, since the package's users can call those.
pub fn new(sample: Sample, limits: Limits, bandwidth: F64, axis: Axis) -> Curve
    fails ScaleOutOfRange {
  claim if succeeds {
    identical(result.lower, limits.lower) and identical(result.upper, limits.upper)
  }

  claim if succeeds { result.bandwidth == bandwidth and bandwidth > 0.0 }
  claim if succeeds { result.floor == axis.floor() }

  made = Curve {
    bandwidth,
    lower: limits.lower,
    upper: limits.upper,
    floor: axis.floor(),
    mixture: Mixture(sample, limits, bandwidth, axis),
  }

  // Otherwise a visible part of the curve would lie between the floor and the first float above it.
  first = made.mixture.islands[0]
  if made.bounds().enclosing(first, chart_start(first), first.end).low <= made.floor {
    fail ScaleOutOfRange {}
  }

  made
}

// Returns the probability per unit of x, or of ln(x + shift) on :log_axis. A NaN gives NaN.
pub fn Curve.density(self, x: F64) -> F64 {
  claim if x.is_nan() { result.is_nan() } else { is_density(result) }
  claim if x < @lower or x > @upper or x <= @floor { result == 0.0 }

  if x.is_nan() { return x }
  if x < @lower or x > @upper or x <= @floor { return 0.0 }

  @mixture.density(x)
}

// Returns the probability of a value that's at most x. A NaN gives NaN.
pub fn Curve.cumulative(self, x: F64) -> F64 {
  claim if x.is_nan() { result.is_nan() } else { 0.0 <= result <= 1.0 }
  claim if x <= @lower or x <= @floor { result == 0.0 } else if x >= @upper { result == 1.0 }

  if x.is_nan() { return x }
  if x <= @lower or x <= @floor { return 0.0 }
  if x >= @upper { return 1.0 }

  probability = @mixture.cumulative(x)
  if probability.is_nan() { panic("a mixture has weight") }

  // Rounding can leave a sum just outside the range of a probability.
  probability.clamp(0.0, 1.0)
}

// Returns the value at which the cumulative probability reaches the given one. The quantiles of 0
// and 1 are the outer ends of the region for a probability of 1.
pub fn Curve.quantile(self, probability: Share) -> F64 {
  claim result.is_finite() and @least() <= result <= @upper

  whole = @extent()
  if probability <= @cumulative(whole.low) { return whole.low }
  if probability == 1.0 { return whole.high }

  @first_to_reach(probability, whole.low, whole.high, float_bits)
}

// The cumulative probability can step back by a rounding error, so a search that interpolated could
// put two close quantiles out of order. This one tries the same values for any two probabilities,
// until one of them sends the smaller left and the larger right.
// allow(deep-input): `halvings` starts at 64.
fn Curve.first_to_reach(self, probability: Share, low: F64, high: F64, halvings: Size) -> F64 {
  require low <= high

  claim low <= result <= high
  decreases halvings

  middle = middle_float(low, high)
  if halvings == 0 or not (low < middle < high) { return high }

  if @cumulative(middle) >= probability {
    @first_to_reach(probability, low, middle, halvings - 1)
  } else {
    @first_to_reach(probability, middle, high, halvings - 1)
  }
}

pub proof fn quantiles_never_fall(curve: Curve, smaller: Share, larger: Share) {
  require smaller <= larger

  claim if curve.quantile(smaller) returns left {
    if curve.quantile(larger) returns right { left <= right }
  }

  whole = curve.extent()
  searches_keep_order(curve, smaller, larger, whole.low, whole.high, float_bits)
}

proof fn searches_keep_order(
  curve: Curve,
  smaller: Share,
  larger: Share,
  low: F64,
  high: F64,
  halvings: Size,
) {
  require smaller <= larger, low <= high

  claim if curve.first_to_reach(smaller, low, high, halvings) returns left {
    if curve.first_to_reach(larger, low, high, halvings) returns right { left <= right }
  }

  middle = middle_float(low, high)
  if halvings > 0 and low < middle < high {
    searches_keep_order(curve, smaller, larger, low, middle, halvings - 1)
    searches_keep_order(curve, smaller, larger, middle, high, halvings - 1)
  }
}

// Returns the float that has as many others on each side of it.
fn middle_float(low: F64, high: F64) -> F64 {
  F64.from_ordered_bits(u64((i128(low.ordered_bits()) + i128(high.ordered_bits())) / 2))
}

// Returns the outer ends of the region for a probability of 1, without finding the rest of it.
fn Curve.extent(self) -> Interval {
  claim result.low.is_finite() and result.high.is_finite()
  claim @least() <= result.low and result.high <= @upper

  first = @mixture.islands.first_where(densest.has_height) else panic("a mixture has weight")
  last = @mixture.islands.last_where(densest.has_height) else panic("a mixture has weight")
  low = @bounds().enclosing(first, first.start, first.end).low
  high = @bounds().enclosing(last, last.start, last.end).high
  if not (low.is_finite() and high.is_finite()) { panic("a mixture has finite ends") }

  Interval { low, high }
}

// Returns points to join with lines, from left to right. They skip the gaps in the sample, so
// unlike an even grid, they can't step over a peak when an outlier stretches the axis.
pub fn Curve.points(self) -> List<Point> {
  claim not result.is_empty()
  claim every point in result { @least() <= point.x <= @upper and is_density(point.density) }
  claim every point in result { point.density == @density(point.x) }
  claim every i in 1..result.size { result[i - 1].x < result[i].x }

  var points = List<Point>()
  for index, island in @mixture.islands {
    (_, last) = island.uneven_part()
    from = if index == 0 { chart_start(island) } else { island.start }
    to = if index == @mixture.islands.size - 1 {
      min(island.end, last.plus(chart_margin))
    } else {
      island.end
    }

    ends = @bounds().enclosing(island, from, to)
    positions = grid.spanning(from, to, chart_step(island, @mixture.unit))
    inner = positions[1..positions.size - 1].map(position => @bounds().value_at(island, position))
    for x in [ends.low] + inner + [ends.high] {
      if points.last() is some(previous) and x <= previous.x { continue }
      points.push(Point { x, density: @density(x) })
    }
  }

  points
}

fn chart_start(island: Island) -> Position {
  max(island.start, island.uneven_part().0.plus(-chart_margin))
}

// On :log, points that are evenly spaced in u are joined by lines that are straight in x. For a
// step of s bandwidths of h, that changes the area by up to s^2 * (h / 5 + h^2 / 6), which this
// keeps under 7e-5. That's also close enough for the line to follow the curve as well as on other
// scales.
fn chart_step(island: Island, unit: F64) -> F64 {
  if not island.is_tilted() { return max_chart_step }

  max_chart_step / (1.0 + 100.0 * unit + 40.0 * unit * unit).sqrt()
}

// Returns the peaks from left to right, including any at a limit. A flat top counts once. To count
// only the peaks that stand out, pass a prominence such as 0.05.
pub fn Curve.modes(self, min_prominence: Share = 0.0) -> List<Mode> {
  claim every mode in result { @least() <= mode.x <= @upper and is_density(mode.density) }

  // The highest peak is never left out, and no peak is less prominent than was asked for.
  claim any mode in result { mode.prominence == 1.0 }
  claim every mode in result {
    mode.prominence >= min_prominence and mode.prominence >= 1e-10
  }

  var row = List<Hill>(), xs = List<F64>()
  for island in @mixture.islands {
    invariant every x in xs { @least() <= x <= @upper }

    for hill in hills.find(island) {
      row.push(hill)
      xs.push(@bounds().value_at(island, hill.peak.position))
    }
  }

  prominence.level_ties(edit row)
  prominences = prominence.of_each(row)
  highest = prominences.max() else panic("every island has a hill")
  if not (0.0 < highest < F64.infinity()) { panic("a mixture has weight") }

  modes = List.filled_by(row.size, index => Mode {
    x: xs[index],
    density: @mixture.density_of(row[index].peak.height),
    prominence: prominences[index] / highest,
  })

  prove highest / highest == 1.0
  prove every i in 0..row.size {
    if identical(prominences[i], highest) { modes[i].prominence == 1.0 }
  }

  prove any mode in modes { mode.prominence == 1.0 }
  modes.filter(mode => mode.prominence >= max(min_prominence, hills.noise))
}

// Returns the narrowest region that holds the given probability. Its intervals are sorted and
// disjoint. If the curve is flat at the threshold, several regions tie, and this is one of them.
// On :log_axis, it's the narrowest in ln(x + shift).
//
// For a label, pass `places` to widen it until its ends have that many decimal places. An end still
// stops at a limit or the floor, even one that isn't round.
pub fn Curve.highest_density_region(self, probability: Share, places: Places? = none) -> Region {
  claim intervals.are_sorted_and_disjoint(result.intervals)
  claim intervals.lie_within(result.intervals, @least(), @upper)
  claim is_density(result.threshold)
  claim result.probability
    == result.intervals
      .sum(interval => @cumulative(interval.high) - @cumulative(interval.low))
      .clamp(0.0, 1.0)

  // The search isn't proved, so these two hold because its answer is checked.
  claim result.intervals.is_empty() == (probability == 0.0)
  claim result.intervals.sum(interval => @cumulative(interval.high) - @cumulative(interval.low))
    >= probability - (1e-9 + 1e-15 * F64(result.intervals.size))

  part = densest.part(@mixture, probability)
  narrowest = @intervals_of(part.stretches)
  joined = if places is some(count) { @with_round_ends(narrowest, count) } else { narrowest }
  held = joined.sum(interval => @cumulative(interval.high) - @cumulative(interval.low))

  // That sum rounds at each interval.
  slack = 1e-9 + 1e-15 * F64(joined.size)
  if not (held >= probability - slack) or joined.is_empty() != (probability == 0.0) {
    panic("the densest part holds the probability that was asked for")
  }

  Region {
    intervals: joined,
    threshold: @mixture.density_of(part.level),
    // As in `cumulative`, rounding can leave the sum just outside the range of a probability.
    probability: held.clamp(0.0, 1.0),
  }
}

// Moves each end outward to a round number, but not past a limit, and joins the intervals that
// meet.
fn Curve.with_round_ends(self, narrowest: [Interval], places: Places) -> List<Interval> {
  proved require intervals.lie_within(narrowest, @least(), @upper)

  claim intervals.are_sorted_and_disjoint(result) and intervals.lie_within(result, @least(), @upper)
  claim every interval in narrowest { intervals.contain(result, interval) }

  intervals.union(narrowest.map(interval => Interval {
    low: decimals.round_down(interval.low, places).clamp(@least(), @upper),
    high: decimals.round_up(interval.high, places).clamp(@least(), @upper),
  }))
}

pub proof fn round_ends_drop_nothing(curve: Curve, probability: Share, places: Places) {
  claim if curve.highest_density_region(probability) returns narrowest {
    if curve.highest_density_region(probability, places) returns rounded {
      rounded.threshold == narrowest.threshold
        and every interval in narrowest.intervals { intervals.contain(rounded.intervals, interval) }
    }
  }
}

fn Curve.intervals_of(self, stretches: [Stretch]) -> List<Interval> {
  claim intervals.are_sorted_and_disjoint(result) and intervals.lie_within(result, @least(), @upper)

  // Nothing that the search found is lost on the way out.
  claim every stretch in stretches {
    if stretch.from < stretch.to {
      @mixture.islands.get(stretch.island) is some(island)
        and intervals.contain(result, @bounds().enclosing(island, stretch.from, stretch.to))
    }
  }

  wide = stretches.filter(stretch => stretch.from < stretch.to)
  intervals.union(
    wide.map(
      stretch => @bounds().enclosing(@mixture.islands[stretch.island], stretch.from, stretch.to)
    )
  )
}

fn Curve.bounds(self) -> Bounds { Bounds(@lower, @upper, @floor) }

// No position that the curve returns is below this.
fn Curve.least(self) -> F64 {
  claim @lower <= result and @floor <= result and result <= @upper

  @bounds().least
}
