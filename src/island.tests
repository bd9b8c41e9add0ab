// This is why reading a curve takes the same time whatever the sample's size.
test "a position is in reach of a few dozen cells, however many values there are" {
  observations =
    List.filled_by(10_000, index => Observation { value: F64(index) / 200.0, weight: 1.0 })
  [whole] = split(observations, Limits { lower: 0.0, upper: 50.0 }, 1.0) else {
    panic("expected one island")
  }

  (first, past) = whole.cells_in_reach(Position(each(0.0, 25.0, 50.0)))
  expect past - first <= 38
}
