// Keeps piles from misleading Sheather-Jones. A pile is a value with many more copies than its
// neighbors, such as zero among amounts. The equation takes it for a sharp bend in the whole curve,
// and so asks for needles everywhere.
import ./bandwidth
import ./float_range { ScaleOutOfRange }
import ./mixture { Mixture }
import ./sample { Limits, Sample }
import ./sheather_jones

// A pile stands for more observations than this, and for more than this many times as many as each
// of its neighbors. Weights are rounded, so the margin keeps a count of exactly 10 from passing.
const pile_threshold = 10.0 * (1.0 + 1e-9)

// Returns the Sheather-Jones bandwidth, widened toward that of the sample without its piles. The
// rest may be too small or too even to go by, so it can't ask for more than Silverman's rule gives.
pub fn widened_bandwidth(sample: Sample, limits: Limits, size: F64) -> F64 fails ScaleOutOfRange {
  // A pile never narrows the bumps, and a sample that has none gets the equation's own answer.
  claim if succeeds { not (result < sheather_jones.solve(sample, limits, size)) }

  claim if succeeds and has_no_pile(sample, size) {
    identical(result, sheather_jones.solve(sample, limits, size))
  }

  of_whole = sheather_jones.solve(sample, limits, size)
  of_rest = bandwidth_of_rest(sample, limits, size) else return of_whole
  widened = min(of_rest, bandwidth.silverman(sample, size))
  if widened > of_whole { widened } else { of_whole }
}

// Returns none if there's no pile, or the rest would get no curve of its own.
fn bandwidth_of_rest(sample: Sample, limits: Limits, size: F64) -> F64? {
  claim if has_no_pile(sample, size) { result is none }

  are_piles = List.filled_by(sample.observations.size, index => is_pile(sample, size, index))
  if not are_piles.has(true) { return none }

  (rest, share) = try sample.without(are_piles)
  rest_size = max(size * share, 2.0)
  width = sheather_jones.solve(rest, limits, rest_size) catch ScaleOutOfRange(_) { return none }

  // The pilot curves can fit among the floats when a curve of the width that they chose doesn't.
  _ = Mixture(rest, limits, width) catch ScaleOutOfRange(_) { return none }
  width
}

spec fn has_no_pile(sample: Sample, size: F64) -> Bool {
  every index in 0..sample.observations.size { not is_pile(sample, size, index) }
}

fn is_pile(sample: Sample, size: F64, index: Size) -> Bool {
  weight = sample.observations[index].weight
  weight * (size / sample.total_weight) > pile_threshold and [index - 1, index + 1].all(next => {
    neighbor = sample.observations.get(next) else return true
    weight > pile_threshold * neighbor.weight
  })
}
