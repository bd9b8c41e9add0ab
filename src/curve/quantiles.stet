// Finds a quantile by searching the floats, and proves that quantiles never fall.

part of curve

// This many halvings find any one float among them all.
const float_bits = 64

// Returns the value at which the cumulative probability reaches the given one. The quantiles of 0
// and 1 are the outer ends of the region for a probability of 1.
pub fn Curve.quantile(self, probability: Share) -> F64 {
  claim result.is_finite() and @least() <= result <= @upper

  whole = @extent()
  if probability <= @cumulative(whole.low) { return whole.low }
  if probability == 1.0 { return whole.high }

  @first_to_reach(probability, whole.low, whole.high, float_bits)
}

// The cumulative probability can step back by a rounding error, so a search that interpolated could
// put two close quantiles out of order. This one tries the same values for any two probabilities,
// until one of them sends the smaller left and the larger right.
// allow(deep-input): `halvings` starts at 64.
fn Curve.first_to_reach(self, probability: Share, low: F64, high: F64, halvings: Size) -> F64 {
  require low <= high

  claim low <= result <= high
  decreases halvings

  middle = middle_float(low, high)
  if halvings == 0 or not (low < middle < high) { return high }

  if @cumulative(middle) >= probability {
    @first_to_reach(probability, low, middle, halvings - 1)
  } else {
    @first_to_reach(probability, middle, high, halvings - 1)
  }
}

pub proof fn quantiles_never_fall(curve: Curve, smaller: Share, larger: Share) {
  require smaller <= larger

  claim if curve.quantile(smaller) returns left {
    if curve.quantile(larger) returns right { left <= right }
  }

  whole = curve.extent()
  searches_keep_order(curve, smaller, larger, whole.low, whole.high, float_bits)
}

proof fn searches_keep_order(
  curve: Curve,
  smaller: Share,
  larger: Share,
  low: F64,
  high: F64,
  halvings: Size,
) {
  require smaller <= larger, low <= high

  claim if curve.first_to_reach(smaller, low, high, halvings) returns left {
    if curve.first_to_reach(larger, low, high, halvings) returns right { left <= right }
  }

  middle = middle_float(low, high)
  if halvings > 0 and low < middle < high {
    searches_keep_order(curve, smaller, larger, low, middle, halvings - 1)
    searches_keep_order(curve, smaller, larger, middle, high, halvings - 1)
  }
}

// Returns the float that has as many others on each side of it.
fn middle_float(low: F64, high: F64) -> F64 {
  F64.from_ordered_bits(u64((i128(low.ordered_bits()) + i128(high.ordered_bits())) / 2))
}

// Returns the outer ends of the region for a probability of 1, without finding the rest of it.
fn Curve.extent(self) -> Interval {
  claim result.low.is_finite() and result.high.is_finite()
  claim @least() <= result.low and result.high <= @upper

  first = @mixture.islands.first_where(densest.has_height) else panic("a mixture has weight")
  last = @mixture.islands.last_where(densest.has_height) else panic("a mixture has weight")
  low = @bounds().enclosing(first, first.start, first.end).low
  high = @bounds().enclosing(last, last.start, last.end).high
  if not (low.is_finite() and high.is_finite()) { panic("a mixture has finite ends") }

  Interval { low, high }
}
