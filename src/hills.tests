import ./sample { Observation, no_limits }

test "a flat shelf and a slope belong to the hill above them" {
  peak = each(0, 100, 300)
  observations = List.filled_by(301, index => Observation {
    value: F64(index) / 3.0,
    weight: if index == peak { 9.0 } else { 1.0 },
  })

  [whole] = island.split(observations, no_limits, 1.0) else panic("expected one island")
  [hill] = find(whole) else panic("expected one hill")
  expect hill.start.position == whole.start and hill.end.position == whole.end
}
