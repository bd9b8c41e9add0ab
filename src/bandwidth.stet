// Silverman's rule, and the measures of a sample that it shares with Sheather-Jones. The sample has
// at least two distinct values, and `size` is the number of observations that it stands for.
import ./quartiles { Quartiles }
import ./sample { Sample }

// Returns how many independent observations the weights are worth, by Kish's formula. That's the
// number of values when the weights are equal.
pub fn effective_size(weights: [F64]) -> F64 {
  heaviest = weights.max() else panic("a checked sample isn't empty")
  total = weights.sum(weight => weight / heaviest)
  kish = total * (total / weights.sum(weight => (weight / heaviest).powi(2)))

  // It takes two observations to see two distinct values, however uneven their weights are.
  max(kish, 2.0)
}

// Silverman's rule of thumb, which is R's bw.nrd0.
pub fn silverman(sample: Sample, size: F64) -> F64 {
  0.9 * spread(sample, size, 1.34) * size.pow(-0.2)
}

// Estimates the standard deviation in a way that outliers can't inflate. `normal_range` is the
// interquartile range of the standard normal, which each rule rounds in its own way.
pub fn spread(sample: Sample, size: F64, normal_range: F64) -> F64 {
  deviation = standard_deviation(sample, size)
  quartiles = Quartiles(sample, size)
  if quartiles.count_as_equal(deviation) { return deviation }

  min(deviation, quartiles.distance / normal_range)
}

fn standard_deviation(sample: Sample, size: F64) -> F64 {
  // Values are measured as shares of the range, so that their squares can't overflow or underflow.
  // They're measured from the heaviest, since from a far outlier they could all round to the same.
  heaviest = sample.observations.max_by(item => item.weight) else panic("a sample isn't empty")
  range = sample.highest() - sample.lowest()
  mean = sample.mean_of(value => (value - heaviest.value) / range)
  variance = sample.mean_of(value => ((value - heaviest.value) / range - mean).powi(2))
  range * (variance * size / (size - 1.0)).sqrt()
}
