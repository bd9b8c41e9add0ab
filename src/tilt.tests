test "only :log tilts a curve" {
  untilted = Axis { scale: each(axis.Scale.plain, :log_axis) }
  expect Tilt(untilted, 2.0, 0.0, 1.0) == :upright and Tilt.upright.reach_down() == reach
  expect Tilt(Axis { scale: :log }, 2.0, 0.0, 1.0) == :leaning(2.0)
}

// This is why `reach_down` may take the lean for a unit's length in u.
test "where the lower limit cuts the lean short, every bump reaches that limit" {
  (axis, unit, highest) = (Axis { scale: :log }, each(30.0, 100.0, 1e3), each(1e-299, 1.0, 1e70))
  tilt = Tilt(axis, unit, 1e-300, highest)
  expect tilt.lean() < unit and tilt.reach_down() * unit > axis.distance(1e-300, highest)
}
