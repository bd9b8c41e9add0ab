// The bandwidth rules' formulas for a weighted sample, worked out slowly and directly. They share
// no code with the package.
import math { pi }
import ./plain { Plain }

// The number of observations is the caller's, or else Kish's, but at least 2.
pub fn size_of(weights: [F64], observations: Int?) -> F64 {
  if observations is some(count) { return F64(count) }

  max(weights.sum().powi(2) / weights.sum(weight => weight * weight), 2.0)
}

// Returns the distance between the outermost values that have weight.
pub fn range_of(model: Plain) -> F64 {
  var lowest = F64.infinity(), highest = -F64.infinity()
  for index, value in model.values {
    if model.weights[index] > 0.0 {
      (lowest, highest) = (min(lowest, value), max(highest, value))
    }
  }

  highest - lowest
}

pub fn silverman(model: Plain, size: F64) -> F64 {
  silverman_of_spread(spread(model, size, 1.34), size)
}

pub fn silverman_of_spread(scale: F64, size: F64) -> F64 { 0.9 * scale * size.pow(-0.2) }

pub fn deviation(model: Plain, size: F64) -> F64 {
  mean = mean_of(model, x => x)
  (mean_of(model, x => (x - mean).powi(2)) * size / (size - 1.0)).sqrt()
}

pub fn spread(model: Plain, size: F64, normal_range: F64) -> F64 {
  // The quartiles count as equal if they're under a quarter of a step apart. Each distinct value is
  // in the middle of its own step, which is shorter if the value is light.
  largest = model.weights.max() else panic("expected a weight")
  light = min(largest, model.weights.sum() / size) / 1000.0
  steps = distinct_values(model).map(value => (value, min(weight_at(model, value) / light, 1.0)))
  places = model.values.map(value => steps.sum(((other, step)) => {
    if other < value { step } else if other == value { step / 2.0 } else { 0.0 }
  }))

  if quartile_distance(Plain { ..model, values: places }, size) < 0.249999 {
    return deviation(model, size)
  }

  // They also do if they're close beside both their own size and the standard deviation.
  distance = quartile_distance(model, size)
  larger = max(quantile(model, size, 0.25).abs(), quantile(model, size, 0.75).abs())
  if distance < larger / 1e9 and distance < deviation(model, size) / 1e6 {
    return deviation(model, size)
  }

  min(deviation(model, size), distance / normal_range)
}

// The values are moved toward zero first, so that close quartiles keep their digits.
fn quartile_distance(model: Plain, size: F64) -> F64 {
  lower = quantile(model, size, 0.25)
  moved = Plain { ..model, values: model.values.map(value => value - lower) }
  quantile(moved, size, 0.75) - quantile(moved, size, 0.25)
}

// Lays the sorted values along a line of length `size`, each as long as its share of the weight,
// and averages a stretch of length 1. With equal weights, that's the usual interpolated quantile.
fn quantile(model: Plain, size: F64, probability: F64) -> F64 {
  from = (size - 1.0) * probability
  var start = 0.0, mean = 0.0
  for index in List.filled_by(model.values.size, i => i).sorted_by(i => model.values[i]) {
    end = start + size * model.weights[index] / model.weights.sum()
    mean += model.values[index] * max(min(end, from + 1.0) - max(start, from), 0.0)
    start = end
  }

  mean
}

// The usual spread of values that have no weights, which `spread` extends.
pub fn unweighted_spread(values: [F64], normal_range: F64) -> F64 {
  size = F64(values.size)
  mean = values.sum() / size
  deviation = (values.sum(x => (x - mean) * (x - mean)) / (size - 1.0)).sqrt()
  range = unweighted_quantile(values.sorted(), 0.75) - unweighted_quantile(values.sorted(), 0.25)
  if range == 0.0 { deviation } else { min(deviation, range / normal_range) }
}

fn unweighted_quantile(sorted: [F64], probability: F64) -> F64 {
  rank = F64(sorted.size - 1) * probability
  index = rank.floor().to_int() else panic("a rank is finite")
  sorted[index] + (rank - F64(index)) * (sorted[index + 1] - sorted[index])
}

// Returns the model with no weight on its piles. A pile stands for more than 10 observations, and
// for more than 10 times as many as each distinct value next to it.
pub fn without_piles(model: Plain, size: F64) -> Plain {
  distinct = distinct_values(model).sorted()
  masses = distinct.map(value => weight_at(model, value))
  var piles = List<F64>()
  for place, mass in masses {
    neighbors = [place - 1, place + 1].filter_map(next => masses.get(next))
    if mass * size / model.weights.sum() > 10.0 and neighbors.all(other => mass > 10.0 * other) {
      piles.push(distinct[place])
    }
  }

  weights = List.filled_by(model.values.size, index => {
    if piles.has(model.values[index]) { 0.0 } else { model.weights[index] }
  })

  Plain { ..model, weights }
}

fn weight_at(model: Plain, value: F64) -> F64 {
  var sum = 0.0
  for index, other in model.values {
    if other == value { sum += model.weights[index] }
  }

  sum
}

pub fn distinct_values(model: Plain) -> List<F64> {
  var distinct = List<F64>()
  for index, value in model.values {
    if model.weights[index] > 0.0 { distinct.push_unique(value) }
  }

  distinct
}

// Returns the right side of Sheather and Jones's equation for the model's bandwidth, which solves
// the equation if it comes back unchanged. `scale` is the sample's spread.
pub fn sheather_jones_step(model: Plain, size: F64, scale: F64) -> F64 {
  fourth = pair_sum(model, size, 1.24 * scale * size.pow(-1.0 / 7.0), 4)
  sixth = pair_sum(model, size, 1.23 * scale * size.pow(-1.0 / 9.0), 6)
  pilot = 1.357 * (-fourth / sixth).pow(1.0 / 7.0) * model.bandwidth.pow(5.0 / 7.0)
  (1.0 / (2.0 * pi.sqrt() * size * pair_sum(model, size, pilot, 4))).pow(0.2)
}

// Sums the fourth or sixth derivative of a bump over all pairs, as their paper does. The second of
// a pair can also be a reflection.
fn pair_sum(model: Plain, size: F64, width: F64, order: Int) -> F64 {
  partners = Plain { ..model, bandwidth: width }
  mean = mean_of(model, a => partners.mean_over_bumps(b => {
    s = ((a - b) / width).powi(2)
    polynomial = if order == 4 {
      s * s - 6.0 * s + 3.0
    } else {
      s * s * s - 15.0 * s * s + 45.0 * s - 15.0
    }

    polynomial * (-s / 2.0).exp() / (2.0 * pi).sqrt()
  }))

  mean * size / (size - 1.0) / width.powi(order + 1)
}

fn mean_of(model: Plain, of_value: fn(F64) -> F64) -> F64 {
  var sum = 0.0
  for index, value in model.values { sum += model.weights[index] * of_value(value) }
  sum / model.weights.sum()
}
