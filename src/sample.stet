// Checks the caller's values and weights, and puts them in the form that the rest works on.
import ./axis { Axis }
import ./halves
import ./problem { Problem }

// A limit that's infinite is no limit. Both ends are included.
pub data Limits { lower: F64, upper: F64 }

pub const no_limits = Limits { lower: -F64.infinity(), upper: F64.infinity() }

pub data Observation { value: F64, weight: F64 }

pub type Sample {
  // These have distinct values, in ascending order. Weights are in units of the largest that the
  // caller gave, so their sums can't overflow, and are exact when the weights are equal. `presence`
  // relies on that unit, which is why only this module can make a sample.
  pub readonly observations: List<Observation>,
  pub readonly total_weight: F64,

  // If so, the values are logarithms, and two neighbors may have rounded alike.
  pub readonly is_logged: Bool,
} where observations.size > 0

pub spec fn is_valid(values: [F64], weights: [F64], lower: F64, upper: F64) -> Bool {
  weights.size == values.size
    and (every value in values { value.is_finite() and lower <= value <= upper })
    and (every weight in weights { weight.is_finite() and weight >= 0.0 })
    and any weight in weights { weight > 0.0 }
}

pub spec fn has_all_weight(only: F64, values: [F64], weights: [F64]) -> Bool {
  weights.size == values.size and every i in 0..values.size {
    if weights[i] > 0.0 { values[i] == only }
  }
}

// Says whether a sample really has the problem, at the index that the problem names.
pub spec fn is_at_fault(
  problem: Problem,
  values: [F64],
  weights: [F64],
  lower: F64,
  upper: F64,
) -> Bool {
  match problem {
    :empty => every weight in weights { weight == 0.0 }
    :bad_limits => lower > upper or lower.is_nan() or upper.is_nan()
    :wrong_weight_count => weights.size != values.size
    :bad_value(i) => 0 <= i < values.size and not values[i].is_finite()
    :outside_limits(i) => 0 <= i < values.size and (values[i] < lower or values[i] > upper)
    :bad_weight(i) => 0 <= i < weights.size and (weights[i] < 0.0 or not weights[i].is_finite())
    :bad_bandwidth | :too_few_observations | :scale_out_of_range => false
    :bad_shift | :no_logarithm(_) => false
  }
}

pub fn check(values: [F64], weights: [F64], limits: Limits) fails Problem {
  claim succeeds == is_valid(values, weights, limits.lower, limits.upper)
  claim if fails problem {
    is_at_fault(problem, values, weights, limits.lower, limits.upper)
  }

  if not (limits.lower <= limits.upper) { fail :bad_limits }
  if weights.size != values.size { fail :wrong_weight_count }

  for index, value in values {
    if not value.is_finite() { fail :bad_value(index) }
    if not (limits.lower <= value <= limits.upper) { fail :outside_limits(index) }
    if not (weights[index].is_finite() and weights[index] >= 0.0) { fail :bad_weight(index) }
  }

  if not weights.any(weight => weight > 0.0) { fail :empty }
}

// Returns the value that has all of the weight, if there is one.
pub fn only_value(values: [F64], weights: [F64]) -> F64? {
  require values.size == weights.size

  claim if result is some(only) { has_all_weight(only, values, weights) }
  claim if result is none and weights.any(weight => weight > 0.0) {
    every only: F64 { not has_all_weight(only, values, weights) }
  }

  first = values[try weights.find_where(weight => weight > 0.0)]
  for index, value in values {
    if weights[index] > 0.0 and value != first { return none }
  }

  first
}

// Takes input that has passed `check`. Values with no weight are left out, and ties are merged.
pub fn Sample.new(values: [F64], weights: [F64]) -> Sample {
  require values.size == weights.size

  heaviest = weights.max() else panic("a checked sample isn't empty")
  var sorted = List<Observation>()
  for index, value in values {
    if weights[index] > 0.0 {
      sorted.push(Observation { value, weight: weights[index] / heaviest })
    }
  }

  sorted.sort_by(observation => observation.value)
  of_sorted(sorted, is_logged: false)
}

// Returns the sample without some of its observations, and the share of the weight that it keeps.
// Returns none if that leaves fewer than two that have weight.
pub fn Sample.without(self, are_left_out: [Bool]) -> (Sample, F64)? {
  require are_left_out.size == @observations.size

  var kept = List<Observation>(), heaviest = 0.0
  for index, item in @observations {
    if item.weight > 0.0 and not are_left_out[index] {
      kept.push(item)
      heaviest = max(heaviest, item.weight)
    }
  }

  if kept.size < 2 { return none }

  share = kept.sum(item => item.weight) / @total_weight

  // If the largest weight has gone, the heaviest that's left becomes the unit, so that a very light
  // rest doesn't underflow. The unit never grows, or one value's ties could make the others light.
  unit = min(heaviest, 1.0)
  for edit item in kept { item.weight /= unit }
  (of_sorted(kept, @is_logged), share)
}

fn of_sorted(sorted: [Observation], is_logged: Bool) -> Sample {
  distinct = merge_ties(sorted)
  Sample { total_weight: distinct.sum(item => item.weight), observations: distinct, is_logged }
}

fn merge_ties(sorted: [Observation]) -> List<Observation> {
  var distinct = List<Observation>(), first = 0
  for next in 1..=sorted.size {
    if next < sorted.size and sorted[next].value == sorted[first].value { continue }

    weight = weight_of(sorted[first..next])
    distinct.push(Observation { value: sorted[first].value, weight })
    first = next
  }

  distinct
}

fn weight_of(observations: [Observation]) -> F64 {
  halves.sum(observations, run => run.sum(item => item.weight), (left, right) => left + right)
}

// Returns the sample and its limits in u. That's measured from the median, so that the bulk of the
// sample keeps its digits whatever the unit or the outliers.
pub fn Sample.logged(self, limits: Limits, axis: Axis) -> (Sample, Limits) {
  center = @median()
  lower = axis.distance(center, limits.lower)

  // Rounding mustn't put two neighbors out of order, or a value past a limit.
  var reached = lower
  observations = @observations.map(item => {
    reached = max(reached, axis.distance(center, item.value))
    Observation { value: reached, weight: item.weight }
  })

  upper = max(reached, axis.distance(center, limits.upper))
  (Sample { observations, total_weight: @total_weight, is_logged: true }, Limits { lower, upper })
}

fn Sample.median(self) -> F64 {
  var weight = 0.0
  for item in @observations {
    weight += item.weight
    if weight >= @total_weight / 2.0 { return item.value }
  }

  panic("a sample's weights add up to its total")
}

// A value is light if it has under this share both of one observation and of the largest weight.
const light_share = 1e-3

// Returns 1 for one of the sample's values, unless it's light. Then it's less, in proportion to its
// weight. `size` is the number of observations.
pub fn Sample.presence(self, item: Observation, size: F64) -> F64 {
  in_observations = item.weight * (size / @total_weight)
  in_largest_weights = item.weight
  min(max(in_observations, in_largest_weights) / light_share, 1.0)
}

pub fn Sample.lowest(self) -> F64 { @observations[0].value }

pub fn Sample.highest(self) -> F64 { @observations[@observations.size - 1].value }

// Returns the weighted mean of a function of the values.
pub fn Sample.mean_of(self, of_value: fn(F64) -> F64) -> F64 {
  @observations.sum(item => item.weight * of_value(item.value)) / @total_weight
}
