test "each kind of bad input is refused, with its position" {
  not_finite = each(F64.nan(), F64.infinity(), -F64.infinity())
  expect check([1.0, not_finite], [1.0, 1.0], no_limits) fails :bad_value(1)
  expect check([1.0, 2.0], [1.0, not_finite], no_limits) fails :bad_weight(1)
  expect check([1.0, 2.0], [-1.0, 1.0], no_limits) fails :bad_weight(0)
  expect check([1.0, 2.0], [1.0], no_limits) fails :wrong_weight_count
  expect check([], [], no_limits) fails :empty
  expect check([1.0], [0.0], no_limits) fails :empty
}

test "values may lie on the limits, but not past them" {
  limits = Limits { lower: 0.0, upper: 1.0 }
  expect check([0.0, 1.0], [1.0, 1.0], limits) succeeds
  expect check([0.5, each(-1e-300, 1.1)], [1.0, 1.0], limits) fails :outside_limits(1)
  expect check([0.5], [1.0], Limits { lower: each(2.0, F64.nan()), upper: 1.0 }) fails :bad_limits
}

test "only values that have weight count as distinct" {
  expect only_value([3.0, 3.0], [1.0, 2.0]) == 3.0
  expect only_value([9.0, 3.0, 3.0], [0.0, 1.0, 2.0]) == 3.0
  expect only_value([0.0, -0.0], [1.0, 1.0]) == 0.0
  expect only_value([0.3, 0.1 + 0.2], [1.0, 1e-300]) is none
}

test "a sample is sorted, with ties merged and weightless values left out" {
  sample = Sample([5.0, -1.0, 0.0, 5.0, 7.0, -0.0], [4.0, 2.0, 1.0, 4.0, 0.0, 1.0])
  expect sample.observations.map(item => item.value) == [-1.0, 0.0, 5.0]
  expect sample.observations.map(item => item.weight) == [0.5, 0.5, 2.0]
  expect sample.total_weight == 3.0
}

test "the largest weights don't overflow" {
  expect Sample([1.0, 2.0], [F64.max_value(), F64.max_value()]).total_weight == 2.0
}

test "a sample without some values keeps its scale, and says how much of the weight is left" {
  plain = Sample([1.0, 2.0, 2.0, 4.0], [1.0, 1.0, 1.0, 1.0])
  (logged, _) = plain.logged(no_limits, Axis { scale: :log })
  sample = each(plain, logged)
  (rest, share) = sample.without([true, false, false]) else panic("two values are left")
  expect rest.observations == sample.observations[1..] and rest.is_logged == sample.is_logged
  expect share == 0.75
  expect sample.without([true, false, true]) is none
}
