// Finds how far apart a weighted sample's quartiles are, and decides whether they count as equal.
import ./sample { Sample }

// A share of a gap that's under this comes from rounding a rank. Even that much of the gap to a
// wild outlier would swamp the rest.
const rank_error = 1e-6

// `distance` is how far apart the quartiles are in the sample's units, and `steps` is how far by
// counting its values. Each value makes one step, half on each side of it, but a light one makes
// less. So a gap is still one step however many values of next to no weight lie in it.
pub type Quartiles { lower: F64, pub readonly distance: F64, steps: F64, are_logged: Bool }

// Adds up the part of each gap between values that lies between the quartiles. The lower one is
// measured from the first such gap, since from a far outlier it would be lost to rounding. `size`
// is the number of observations.
pub fn Quartiles.new(sample: Sample, size: F64) -> Quartiles {
  var weight_below = 0.0, lower = 0.0, distance = 0.0, steps = 0.0
  for index in 1..sample.observations.size {
    (previous, next) = (sample.observations[index - 1], sample.observations[index])
    weight_below += previous.weight
    rank = weight_below * (size / sample.total_weight)
    share_below = share_of_gap_below(0.25, rank, size)
    share = share_of_gap_below(0.75, rank, size) - share_below
    if share > rank_error {
      gap = next.value - previous.value
      if distance == 0.0 { lower = previous.value }
      lower += share_below * gap
      distance += share * gap
      steps += share * (sample.presence(previous, size) + sample.presence(next, size)) / 2.0
    }
  }

  Quartiles { lower, distance, steps, are_logged: sample.is_logged }
}

// Says whether most of the weight is on one value, or as good as on one. The quartiles' distance
// then says nothing of the sample's spread, and would make the bandwidth tiny. `deviation` is the
// sample's standard deviation.
pub fn Quartiles.count_as_equal(self, deviation: F64) -> Bool {
  // Without weights, quartiles that differ are at least a quarter of a step apart. Weights can put
  // them any sliver apart.
  is_sliver = @steps < 0.25 - rank_error

  // It takes both tests, since the first alone would catch timestamps, and the second any sample
  // that has a wild outlier. A distance between logarithms is already a share of the values' size.
  magnitude = if @are_logged { 1.0 } else { max(@lower.abs(), (@lower + @distance).abs()) }
  is_rounding_error = @distance < 1e-9 * magnitude and @distance < 1e-6 * deviation

  not (@distance > 0.0) or is_sliver or is_rounding_error
}

// Returns how much of a gap between two values lies below a quantile, given that `rank` of the
// `size` observations come before the gap. This extends the usual interpolated quantile (R's type
// 7) to ranks that aren't whole.
fn share_of_gap_below(probability: F64, rank: F64, size: F64) -> F64 {
  (1.0 + (size - 1.0) * probability - rank).clamp(0.0, 1.0)
}
