import ./sample { no_limits }

// Returns the positions of the piles among some counts.
fn piles_in(counts: [Int]) -> List<Int> {
  positions = List.filled_by(counts.size, index => index)
  sample = Sample(positions.map(index => F64(index)), counts.map(count => F64(count)))
  size = F64(counts.sum())
  positions.filter(index => is_pile(sample, size, index))
}

expect piles_in([11, 1, 1, 11, 1, 11]) == [0, 3, 5]
expect piles_in([1, 500, 500, 1]).is_empty()
expect piles_in([1, 30, 3, 30, 1]).is_empty()

test "exactly ten times a neighbor isn't a pile, however the weights round" {
  (count, heaviest) = (each(1..30), each(1000..1020))
  expect piles_in([count, 10 * count, count, heaviest, heaviest]).is_empty()
  expect piles_in([count, 10 * count + 1, count, heaviest, heaviest]) == [1]
}

test "exactly ten observations aren't a pile, however the weights round" {
  heavy = F64(each(11..200))
  sample = Sample([0.0, 1.0, 2.0, 3.0], [10.0, 0.5, heavy + 0.5, heavy])
  expect not is_pile(sample, 2.0 * heavy + 11.0, 0)
  expect is_pile(sample, 2.0 * heavy + 11.001, 0)
}

test "the rest keeps a value that would be a pile without the first one" {
  values: List<F64> = [0.0, 1.0, 2.0, 3.0]
  weights: List<F64> = [1000.0, 50.0, 1.0, 1.0]
  expected = sheather_jones.solve(Sample(values[1..], weights[1..]), no_limits, 52.0)
  width = bandwidth_of_rest(Sample(values, weights), no_limits, 1052.0) else panic("it has a pile")
  expect (width / expected).is_near(1.0, 1e-7)
}

test "ties in the rest don't make its other values light" {
  rest = List.filled(4325, 0.0) + List.filled_by(675, index => F64(index + 1))
  values = rest + List.filled(45_000, 1000.0)
  expected = sheather_jones.solve(Sample(rest, rest.map(_ => 1.0)), no_limits, 2.0)
  expect bandwidth_of_rest(Sample(values, values.map(_ => 1.0)), no_limits, 20.0) == expected
}

test "a rest that weighs next to nothing stands for two observations" {
  light = each(1e-3, 1e-200)
  sample = Sample([0.0, 1.0, 2.0, 4.0], [1.0, light, light, light])
  expected = sheather_jones.solve(Sample([1.0, 2.0, 4.0], [1.0, 1.0, 1.0]), no_limits, 2.0)
  expect bandwidth_of_rest(sample, no_limits, 100.0) == expected
}

test "a rest that floats can't hold a curve for leaves the equation's answer" {
  sample = each(
    Sample([-5e307, 0.0, 5e307], [1.0, 10_000.0, 1.0]),
    Sample([0.0, 5e-324, 1.0], [1.0, 1.0, 10_000.0]),
    Sample([0.0, 1.0, 2.0], [1e300, 1e-300, 1e300]),
  )

  expected = sheather_jones.solve(sample, no_limits, 10_002.0)
  expect widened_bandwidth(sample, no_limits, 10_002.0) == expected
}

test "a rest whose bandwidth is found, but is too wide for a curve, doesn't count" {
  limits = Limits { lower: 0.0, upper: 2e307 }
  even = List.filled_by(100, index => (F64(index) + 0.5) * 2e305)
  weights = List.filled(100, 1.0)
  expect sheather_jones.solve(Sample(even, weights), limits, 100.0) > 1e307
  expect bandwidth_of_rest(Sample(even + [0.0], weights + [100.0]), limits, 200.0) is none
}
