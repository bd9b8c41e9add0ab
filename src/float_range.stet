// All of the reasons to refuse a curve for its scale. Each is a way for it not to fit among the
// 64-bit floats.
import ./axis { Axis }
import ./bounds { Bounds }
import ./cell { reach }
import ./island { Island }
import ./sample { Limits, Sample }

pub data ScaleOutOfRange {}

// Says whether a sample's islands can be built at all, with bumps that are `unit` wide.
pub fn holds_sample(sample: Sample, unit: F64, axis: Axis) -> Bool {
  // Past these, the density or the distance between two points of the curve would be infinite.
  extent = (sample.highest() + reach * unit) - (sample.lowest() - reach * unit)
  has_finite_size = unit >= F64.smallest_normal() and extent.is_finite()

  // A distance along a log axis comes from the ratio of two values of x + shift. If one of those
  // overflowed, the positions would be infinite or NaN, and `holds_islands` couldn't judge them.
  has_finite_size and (sample.highest() + axis.shift).is_finite()
}

// Says whether every question about the curve that the islands make has an answer in floats.
pub fn holds_islands(
  islands: [Island],
  total_weight: F64,
  limits: Limits,
  unit: F64,
  axis: Axis,
) -> Bool {
  (first, last) = (islands[0], islands[islands.size - 1])
  has_finite_ends(first, last, limits, axis)
    and (not first.is_tilted() or has_room_to_tilt(first, last, total_weight, unit))
    and (not axis.is_logged() or is_clear_of_floor(first, limits, axis.floor()))
}

// The ends of a region or a chart are rounded outward, so each needs a limit or a float beyond it.
fn has_finite_ends(first: Island, last: Island, limits: Limits, axis: Axis) -> Bool {
  first.value_at(first.start).nextafter(limits.lower).is_finite()
    and (last.value_at(last.end).nextafter(limits.upper) + axis.shift).is_finite()
}

// On :log, dividing by x + shift mustn't make a height or a density overflow. Nor may it set the
// two ends of the curve so far apart that an underflow at one could outweigh the other.
fn has_room_to_tilt(first: Island, last: Island, total_weight: F64, unit: F64) -> Bool {
  least = first.above_floor_at(first.start)
  least * min(1.0 / total_weight, unit) >= F64.smallest_normal()
    and (last.above_floor_at(last.end) / least).is_finite()
}

// No visible part of the curve may lie between the floor and the first float above it.
fn is_clear_of_floor(first: Island, limits: Limits, floor: F64) -> Bool {
  bounds = Bounds(limits.lower, limits.upper, floor)
  bounds.enclosing(first, first.visible_start(), first.end).low > floor
}
