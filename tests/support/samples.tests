// The samples that several files test on.
import kde { Scale }
import random
import ./logged { Logged }
import ./plain { Plain }

// Returns a sample between 0 and 10, with ties and uneven weights. Its bandwidth ranges from one
// that isolates most values to one that's far wider than the sample. It may have either limit.
pub fn random_case(seed: Int) -> Plain {
  var rng = random.new(seed), values: List<F64> = [1.0, 8.5], weights: List<F64> = [1.0, 0.5]
  for _ in 0..rng.below(20) {
    values.push(if rng.chance(0.3) { F64(rng.below(11)) } else { 10.0 * rng.float() })
    weights.push(if rng.chance(0.1) { 0.0 } else { rng.normal().exp() })
  }

  bandwidth = F64.pow(10.0, 3.5 * rng.float() - 1.7)
  lower = [-F64.infinity(), 0.0, -0.7][rng.below(3)]
  upper = [F64.infinity(), 10.0, 12.0][rng.below(3)]
  Plain { values, weights, bandwidth, lower, upper }
}

// Returns such a sample with counts for weights, and their total. Many counts are just enough to
// make a pile, or just too few, alone or beside their neighbors.
pub fn random_counts(seed: Int) -> (Plain, Int) {
  var rng = random.new(seed), model = random_case(seed)
  counts = model.values.map(_ => {
    if rng.chance(0.7) { 1 + rng.below(2) } else { [3, 10, 11, 20, 21, 30, 49, 110][rng.below(8)] }
  })

  model.weights = counts.map(count => F64(count))
  (model, counts.sum())
}

// Returns a sample that spans up to 13 powers of ten. It may have a shift, unless that would leave
// too few floats under its lowest bump to compare with.
pub fn random_logged(seed: Int, scale: Scale) -> Logged {
  var rng = random.new(seed ^ 1)
  (base, stretch) = (random_case(seed), [0.05, 1.0, 3.0][rng.below(3)])
  of_u = Plain {
    values: base.values.map(u => stretch * u),
    weights: base.weights,
    bandwidth: min(stretch, 0.22) * base.bandwidth,
    lower: stretch * base.lower,
    upper: stretch * base.upper,
  }

  Logged {
    of_u,
    scale,
    shift: if of_u.bandwidth < 1.0 { [0.0, 1.0, 2.5][rng.below(3)] } else { 0.0 },
  }
}

// Returns evenly spaced quantiles of a logistic bell, in ascending order.
pub fn hump(count: Size, center: F64 = 0.0) -> List<F64> {
  List.filled_by(count, index => center + ((F64(index) + 0.5) / (F64(count - index) - 0.5)).ln())
}
