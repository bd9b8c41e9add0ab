// Chooses a bandwidth from a sample that has at least two distinct values. With equal weights,
// each rule gives what R's does.
import ./sample { Sample }

// Returns how many independent observations the weights are worth, by Kish's formula. That's the
// number of values when the weights are equal.
pub fn effective_size(weights: [F64]) -> F64 {
  heaviest = weights.max() else panic("a checked sample isn't empty")
  total = weights.sum(weight => weight / heaviest)
  kish = total * (total / weights.sum(weight => (weight / heaviest).powi(2)))

  // It takes two observations to see two distinct values, however uneven their weights are.
  max(kish, 2.0)
}

// Silverman's rule of thumb, which is R's bw.nrd0. `size` is the number of observations.
pub fn silverman(sample: Sample, size: F64) -> F64 {
  0.9 * spread(sample, size, 1.34) * size.pow(-0.2)
}

// Estimates the standard deviation in a way that outliers can't inflate. `normal_range` is the
// interquartile range of the standard normal, which each rule rounds in its own way.
fn spread(sample: Sample, size: F64, normal_range: F64) -> F64 {
  deviation = standard_deviation(sample, size)
  robust = interquartile_range(sample, size) / normal_range

  // The quartiles are equal when most of the weight is on one value.
  if robust > 0.0 { min(deviation, robust) } else { deviation }
}

fn standard_deviation(sample: Sample, size: F64) -> F64 {
  // Values are measured as shares of the range, so that their squares can't overflow or underflow.
  lowest = sample.lowest()
  range = sample.highest() - lowest
  mean = sample.mean_of(value => (value - lowest) / range)
  variance = sample.mean_of(value => ((value - lowest) / range - mean).powi(2))
  range * (variance * size / (size - 1.0)).sqrt()
}

// Adds up the part of each gap between values that lies between the quartiles.
fn interquartile_range(sample: Sample, size: F64) -> F64 {
  var weight_below = 0.0, range = 0.0
  for index in 1..sample.observations.size {
    weight_below += sample.observations[index - 1].weight
    rank = weight_below * (size / sample.total_weight)
    share = share_of_gap_below(0.75, rank, size) - share_of_gap_below(0.25, rank, size)

    // A smaller share is a rounding error, which would make equal quartiles look barely apart, and
    // the bandwidth tiny.
    if share > 1e-6 {
      range += share * (sample.observations[index].value - sample.observations[index - 1].value)
    }
  }

  range
}

// Returns how much of a gap between two values lies below a quantile, given that `rank` of the
// `size` observations come before the gap. This extends the usual interpolated quantile (R's type
// 7) to ranks that aren't whole.
fn share_of_gap_below(probability: F64, rank: F64, size: F64) -> F64 {
  (1.0 + (size - 1.0) * probability - rank).clamp(0.0, 1.0)
}
