// A slow, obvious version of the curve, which shares no code with the package.
import kde { Curve, Options }
import ./helpers { curve_of }

pub data Plain {
  values: List<F64>,
  weights: List<F64>,
  bandwidth: F64,
  lower: F64 = -F64.infinity(),
  upper: F64 = F64.infinity(),
}

pub fn Plain.density(self, x: F64) -> F64 {
  if x < @lower or x > @upper { return 0.0 }

  @mean_over_bumps(center => {
    z = (x - center) / @bandwidth
    (-z * z / 2.0).exp() * 0.3989422804014327 / @bandwidth
  })
}

pub fn Plain.cumulative(self, x: F64) -> F64 {
  scale = 0.7071067811865476 / @bandwidth
  to = x.clamp(@lower, @upper)
  @mean_over_bumps(
    center => (((to - center) * scale).erf() - ((@lower - center) * scale).erf()) / 2.0
  )
}

pub fn Plain.mean_over_bumps(self, of_bump: fn(F64) -> F64) -> F64 {
  var sum = 0.0
  for index, value in @values {
    for center in @images(value) { sum += @weights[index] * of_bump(center) }
  }

  sum / @weights.sum()
}

// Returns a value and its reflections.
fn Plain.images(self, value: F64) -> List<F64> {
  if not @upper.is_finite() {
    return [value, 2.0 * @lower - value].filter(x => x.is_finite())
  }

  if not @lower.is_finite() { return [value, 2.0 * @upper - value] }

  period = 2.0 * (@upper - @lower)
  count = 2 + (10.0 * @bandwidth / period).to_int_clamped()
  var images = List<F64>()
  for k in -count..=count {
    images.extend([value + F64(k) * period, 2.0 * @lower - value + F64(k) * period])
  }

  images
}

// Returns the package's curve for the same input.
pub fn Plain.curve(self) -> Curve {
  curve_of(@values, Options {
    weights: @weights,
    lower: @lower,
    upper: @upper,
    bandwidth: :fixed(@bandwidth),
  })
}
