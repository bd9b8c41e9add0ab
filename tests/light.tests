// Importance sampling gives many values that weigh next to nothing beside the others.
import kde { Bandwidth, Options }
import ./logged { ends_of }
import ./plain { curve_of, expect_close, grid }

// Returns a first value, and then the whole numbers from 50 to 100.
fn values_from(first: F64) -> List<F64> { [first] + grid(50.0, 100.0, 50) }

fn weights_of(first: F64, light: F64, last: F64) -> List<F64> {
  [first] + List.filled(50, light) + [last]
}

test "light values don't part quartiles that count as equal" {
  options = Options { weights: weights_of(87.0, each(0.0, 1e-30, 1e-9), 13.0) }
  curve = curve_of(values_from(0.0), options)
  expect_close([curve.bandwidth], [37.2634])
  expect_close(ends_of(curve.highest_density_region(0.8)), [-56.4815, 64.6793])

  by_equation = curve_of(values_from(0.0), Options { ..options, bandwidth: :sheather_jones })
  expect_close([by_equation.bandwidth], [11.5134])
}

test "light values don't part them from below, or on a log axis" {
  options = Options { weights: weights_of(87.0, each(0.0, 1e-30, 1e-9), 13.0) }
  negated = curve_of(values_from(0.0).map(value => -value), options)
  logged = curve_of(values_from(1.0), Options { ..options, scale: :log_axis })
  expect_close([negated.bandwidth, logged.bandwidth], [37.2634, 1.71604])
}

test "light values don't join quartiles that are apart" {
  options = Options { weights: weights_of(70.0, each(0.0, 1e-30, 1e-9), 30.0) }
  expect_close([curve_of(values_from(0.0), options).bandwidth], [20.4644])
}
