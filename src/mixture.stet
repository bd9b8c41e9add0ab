// The sum of all of a sample's bumps, at one bandwidth, reflected at the limits.
import ./axis { Axis }
import ./cell { Order }
import ./float_range { ScaleOutOfRange }
import ./island { Island }
import ./sample { Limits, Sample }

// Between two limits, a bump this many times wider than their distance is flat to within 1e-18.
// A wider one gives the same curve, and would only need more reflections.
const flat_width = 3.0

// `unit` is the bandwidth, capped by `flat_width`. weight_before[i] is the weight of islands[..i].
pub type Mixture {
  pub readonly unit: F64,
  pub readonly islands: List<Island>,
  weight_before: List<F64>,
} where islands.size > 0

// A NaN isn't a density.
pub spec fn is_density(density: F64) -> Bool { 0.0 <= density < F64.infinity() }

pub fn Mixture.new(sample: Sample, limits: Limits, bandwidth: F64, axis: Axis = Axis {}) -> Mixture
    fails ScaleOutOfRange {
  unit = min(bandwidth, flat_width * axis.distance(limits.lower, limits.upper))
  if not float_range.holds_sample(sample, unit, axis) { fail ScaleOutOfRange {} }

  islands = island.split(sample.observations, limits, unit, axis)
  if not float_range.holds_islands(islands, sample.total_weight, limits, unit, axis) {
    fail ScaleOutOfRange {}
  }

  var weight_before: List<F64> = [0.0]
  for index, part in islands { weight_before.push(weight_before[index] + part.weight()) }

  Mixture { unit, islands, weight_before }
}

pub fn Mixture.total_weight(self) -> F64 { @weight_before[@islands.size] }

// Every density that a caller sees comes from here, or is zero.
pub fn Mixture.density_of(self, height: F64) -> F64 {
  claim is_density(result)

  density = height / @total_weight() / @unit
  if not density.is_finite() { panic("a mixture's scale keeps its density finite") }

  // Rounding can leave a sum just under zero where the weights are close to underflow.
  max(density, 0.0)
}

// This and `cumulative` take only values within the limits.
pub fn Mixture.density(self, value: F64) -> F64 {
  nearest = @islands.get(@islands_below(value)) else return 0.0
  @density_of(nearest.height(nearest.position_of(value)))
}

pub fn Mixture.cumulative(self, value: F64) -> F64 {
  index = @islands_below(value)
  nearest = @islands.get(index) else return 1.0
  (@weight_before[index] + nearest.weight_below(nearest.position_of(value))) / @total_weight()
}

// Integrates the square of a derivative of the density, with lengths measured in `unit`.
pub fn Mixture.roughness(self, order: Order) -> F64 {
  @islands.sum(part => part.roughness(order)) / @total_weight().powi(2)
}

// Counts the islands that end below a value.
fn Mixture.islands_below(self, value: F64) -> Size {
  @islands.partition_point(part => part.end < part.position_of(value))
}
