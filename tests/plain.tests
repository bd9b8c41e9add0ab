// A slow, obvious version of the curve, which shares no code with the package, and the samples
// that the tests compare them on.
import kde { Curve, Options }
import random

pub data Plain {
  values: List<F64>,
  weights: List<F64>,
  bandwidth: F64,
  lower: F64 = -F64.infinity(),
  upper: F64 = F64.infinity(),
}

pub fn Plain.density(self, x: F64) -> F64 {
  if x < @lower or x > @upper { return 0.0 }

  @mean_over_bumps(center => {
    z = (x - center) / @bandwidth
    (-z * z / 2.0).exp() * 0.3989422804014327 / @bandwidth
  })
}

pub fn Plain.cumulative(self, x: F64) -> F64 {
  scale = 0.7071067811865476 / @bandwidth
  to = x.clamp(@lower, @upper)
  @mean_over_bumps(
    center => (((to - center) * scale).erf() - ((@lower - center) * scale).erf()) / 2.0
  )
}

pub fn Plain.mean_over_bumps(self, of_bump: fn(F64) -> F64) -> F64 {
  var sum = 0.0
  for index, value in @values {
    for center in @images(value) { sum += @weights[index] * of_bump(center) }
  }

  sum / @weights.sum()
}

// Returns a value and its reflections.
fn Plain.images(self, value: F64) -> List<F64> {
  if not @upper.is_finite() {
    return [value, 2.0 * @lower - value].filter(x => x.is_finite())
  }

  if not @lower.is_finite() { return [value, 2.0 * @upper - value] }

  period = 2.0 * (@upper - @lower)
  count = 2 + (10.0 * @bandwidth / period).to_int_clamped()
  var images = List<F64>()
  for k in -count..=count {
    images.extend([value + F64(k) * period, 2.0 * @lower - value + F64(k) * period])
  }

  images
}

// Returns the package's curve for the same input.
pub fn Plain.curve(self) -> Curve {
  curve_of(@values, Options {
    weights: @weights,
    lower: @lower,
    upper: @upper,
    bandwidth: :fixed(@bandwidth),
  })
}

pub fn curve_of(values: [F64], options: Options) -> Curve {
  :smooth(curve) = kde.estimate(values, options) else panic("the sample is a point mass")
  curve
}

// Returns a sample between 0 and 10, with ties and uneven weights. Its bandwidth ranges from one
// that isolates most values to one that's far wider than the sample. It may have either limit.
pub fn random_case(seed: Int) -> Plain {
  var rng = random.new(seed), values: List<F64> = [1.0, 8.5], weights: List<F64> = [1.0, 0.5]
  for _ in 0..rng.below(20) {
    values.push(if rng.chance(0.3) { F64(rng.below(11)) } else { 10.0 * rng.float() })
    weights.push(if rng.chance(0.1) { 0.0 } else { rng.normal().exp() })
  }

  bandwidth = F64.pow(10.0, 3.5 * rng.float() - 1.7)
  lower = [-F64.infinity(), 0.0, -0.7][rng.below(3)]
  upper = [F64.infinity(), 10.0, 12.0][rng.below(3)]
  Plain { values, weights, bandwidth, lower, upper }
}

// Returns such a sample with counts for weights, and their total. Many counts are just enough to
// make a pile, or just too few, alone or beside their neighbors.
pub fn random_counts(seed: Int) -> (Plain, Int) {
  var rng = random.new(seed), model = random_case(seed)
  counts = model.values.map(_ => {
    if rng.chance(0.7) { 1 + rng.below(2) } else { [3, 10, 11, 20, 21, 30, 49, 110][rng.below(8)] }
  })

  model.weights = counts.map(count => F64(count))
  (model, counts.sum())
}

// Returns evenly spaced quantiles of a logistic bell, in ascending order.
pub fn hump(count: Size, center: F64 = 0.0) -> List<F64> {
  List.filled_by(count, index => center + ((F64(index) + 0.5) / (F64(count - index) - 0.5)).ln())
}

// Returns the ends of `steps` equal steps.
pub fn grid(from: F64, to: F64, steps: Size) -> List<F64> {
  List.filled_by(steps + 1, index => from + (to - from) * F64(index) / F64(steps))
}

// Integrates the density by Simpson's rule.
pub fn integral(curve: Curve, from: F64, to: F64, steps: Size) -> F64 {
  xs = grid(from, to, steps)
  var sum = 0.0
  for index in 0..steps {
    (left, right) = (xs[index], xs[index + 1])
    heights = curve.density(left) + 4.0 * curve.density((left + right) / 2.0) + curve.density(right)
    sum += heights * (right - left) / 6.0
  }

  sum
}

// The owner's cases give their numbers to a relative 1e-5.
pub fn expect_close(found: [F64], expected: [F64], tolerance: F64 = 1e-5) {
  expect found.size == expected.size
  for index, number in expected {
    expect found[index].is_near(number, tolerance * number.abs())
  }
}
