// Silverman's rule, and the measures of a sample that it shares with Sheather-Jones. The sample has
// at least two distinct values, and `size` is the number of observations that it stands for.
import ./sample { Observation, Sample }

// A share of a gap that's under this comes from rounding a rank. Even that much of the gap to a
// wild outlier would swamp the rest.
const rank_error = 1e-6

// A value is light if it has under this share both of one observation and of the largest weight.
const light_share = 1e-3

// Returns how many independent observations the weights are worth, by Kish's formula. That's the
// number of values when the weights are equal.
pub fn effective_size(weights: [F64]) -> F64 {
  heaviest = weights.max() else panic("a checked sample isn't empty")
  total = weights.sum(weight => weight / heaviest)
  kish = total * (total / weights.sum(weight => (weight / heaviest).powi(2)))

  // It takes two observations to see two distinct values, however uneven their weights are.
  max(kish, 2.0)
}

// Silverman's rule of thumb, which is R's bw.nrd0.
pub fn silverman(sample: Sample, size: F64) -> F64 {
  0.9 * spread(sample, size, 1.34) * size.pow(-0.2)
}

// Estimates the standard deviation in a way that outliers can't inflate. `normal_range` is the
// interquartile range of the standard normal, which each rule rounds in its own way.
pub fn spread(sample: Sample, size: F64, normal_range: F64) -> F64 {
  deviation = standard_deviation(sample, size)
  quartiles = quartiles_of(sample, size)
  robust = quartiles.distance / normal_range

  // The quartiles are equal when most of the weight is on one value, give or take a rounding error.
  if robust > 0.0 and not quartiles.differ_by_rounding(deviation, sample.is_logged) {
    min(deviation, robust)
  } else {
    deviation
  }
}

type Quartiles { lower: F64, distance: F64 }

// It takes both tests, since the first alone would catch timestamps, and the second any sample that
// has a wild outlier. A distance between logarithms is already a share of the values' size.
fn Quartiles.differ_by_rounding(self, deviation: F64, are_logged: Bool) -> Bool {
  magnitude = if are_logged { 1.0 } else { max(@lower.abs(), (@lower + @distance).abs()) }
  @distance < 1e-9 * magnitude and @distance < 1e-6 * deviation
}

fn standard_deviation(sample: Sample, size: F64) -> F64 {
  // Values are measured as shares of the range, so that their squares can't overflow or underflow.
  // They're measured from the heaviest, since from a far outlier they could all round to the same.
  heaviest = sample.observations.max_by(item => item.weight) else panic("a sample isn't empty")
  range = sample.highest() - sample.lowest()
  mean = sample.mean_of(value => (value - heaviest.value) / range)
  variance = sample.mean_of(value => ((value - heaviest.value) / range - mean).powi(2))
  range * (variance * size / (size - 1.0)).sqrt()
}

// Adds up the part of each gap between values that lies between the quartiles. The lower one is
// measured from the first such gap, since from a far outlier it would be lost to rounding.
fn quartiles_of(sample: Sample, size: F64) -> Quartiles {
  var weight_below = 0.0, lower = 0.0, distance = 0.0, steps = 0.0
  for index in 1..sample.observations.size {
    (previous, next) = (sample.observations[index - 1], sample.observations[index])
    weight_below += previous.weight
    rank = weight_below * (size / sample.total_weight)
    share_below = share_of_gap_below(0.25, rank, size)
    share = share_of_gap_below(0.75, rank, size) - share_below
    if share > rank_error {
      gap = next.value - previous.value
      if distance == 0.0 { lower = previous.value }
      lower += share_below * gap
      distance += share * gap
      steps += share * (step_of(previous, sample, size) + step_of(next, sample, size)) / 2.0
    }
  }

  // Without weights, quartiles that differ are at least a quarter of a step apart. Weights can put
  // them any sliver apart, which would make the bandwidth tiny, so those count as equal.
  Quartiles { lower, distance: if steps < 0.25 - rank_error { 0.0 } else { distance } }
}

// Each value makes one step, half on each side of it. A light one makes less, in proportion to its
// weight, so a gap is still one step however many values of next to no weight lie in it.
fn step_of(item: Observation, sample: Sample, size: F64) -> F64 {
  min(item.weight * max(size / sample.total_weight, 1.0) / light_share, 1.0)
}

// Returns how much of a gap between two values lies below a quantile, given that `rank` of the
// `size` observations come before the gap. This extends the usual interpolated quantile (R's type
// 7) to ranks that aren't whole.
fn share_of_gap_below(probability: F64, rank: F64, size: F64) -> F64 {
  (1.0 + (size - 1.0) * probability - rank).clamp(0.0, 1.0)
}
