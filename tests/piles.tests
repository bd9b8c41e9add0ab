// A pile is a value with many copies among others that vary smoothly, such as amounts that are
// often zero.
import kde { Options }
import random
import ./support/helpers { bandwidth_of, curve_of, expect_close, grid, sheather_jones }
import ./support/plain { Plain }
import ./support/samples { hump, random_counts }

test "a pile between two humps changes no bandwidth, and keeps its weight" {
  humps = hump(200) + hump(200, 40.0)
  values = humps + List.filled(400, 20.0)
  expect_close([bandwidth_of(humps, sheather_jones)], [0.846296])
  expect_close([bandwidth_of(values, sheather_jones)], [0.846296])

  curve = curve_of(values, sheather_jones)
  expect curve.modes().size == 3
  expect (curve.cumulative(27.0) - curve.cumulative(13.0)).is_near(0.5, 1e-9)
}

test "a pile can be given as a count" {
  options = Options {
    ..sheather_jones,
    weights: List.filled(400, 1.0) + [400.0],
    observations: 800,
  }

  expect_close([bandwidth_of(hump(200) + hump(200, 40.0) + [20.0], options)], [0.846296])
}

test "a pile widens the bumps no further than Silverman's rule" {
  expect_close([bandwidth_of(hump(900), sheather_jones)], [0.454158])
  bandwidth = each(kde.Bandwidth.silverman, :sheather_jones)
  expect_close([bandwidth_of(hump(900) + List.filled(300, 0.0), Options { bandwidth })], [0.225099])
}

test "it takes more than ten copies to make a pile" {
  expect_close([bandwidth_of(hump(20) + List.filled(10, 0.0), sheather_jones)], [0.142116])
  expect_close([bandwidth_of(hump(20) + List.filled(11, 0.0), sheather_jones)], [0.274798])
}

test "a pile can lie on a limit, which the rest keeps" {
  rest = hump(400)[200..] + hump(200, 40.0)
  values = rest + List.filled(300, 0.0)
  options = Options { ..sheather_jones, lower: 0.0 }
  expect_close([bandwidth_of(rest, options)], [0.742218])
  expect_close([bandwidth_of(values, options)], [0.742218])
  expect curve_of(values, options).modes().size == 2
}

test "a pile with just one other value is left to the equation" {
  expect_close([bandwidth_of(List.filled(100, 0.0) + [1.0], sheather_jones)], [0.00195206])
}

// Returns a hump far above 300 zeros, with some copies of -1 beside those.
fn zeros_beside(copies: Size) -> List<F64> {
  hump(600).map(t => 100.0 + 10.0 * t) + List.filled(300, 0.0) + List.filled(copies, -1.0)
}

test "two piles side by side hide each other from Sheather-Jones" {
  expect_close([bandwidth_of(zeros_beside(29), sheather_jones)], [4.44519])
  expect_close([bandwidth_of(zeros_beside(30), sheather_jones)], [0.849026])
  expect curve_of(zeros_beside(30), sheather_jones).modes().size == 12
  expect curve_of(zeros_beside(30), Options {}).modes().size == 2
}

test "a light value between two piles is the neighbor of each" {
  values = zeros_beside(30) + [-0.5]
  options = Options { ..sheather_jones, weights: List.filled(930, 1.0) + [1e-30] }
  expect_close([bandwidth_of(values, options)], [4.97400])
  expect curve_of(values, options).modes().size == 2
}

test "one heavy weight in the middle narrows the bumps, as a pile there does" {
  weights = List.filled_by(1000, index => if index == 500 { 1000.0 } else { 1.0 })
  expect bandwidth_of(hump(1000)).is_near(0.370, 5e-4)
  expect bandwidth_of(hump(1000), Options { weights }).is_near(0.0647, 5e-5)
}

test "zeros below a hump and a cap on its top don't break it into false modes" (seed: Int) {
  var rng = random.new(seed)
  count = 100 + rng.below(400)
  center = 10.0 + 30.0 * rng.float()
  cap = center + 1.0 + 4.0 * rng.float()
  amounts = hump(count, center).map(amount => min(amount, cap))
  values = amounts + List.filled(11 + rng.below(2 * count), 0.0)
  (lower, upper) = each((-F64.infinity(), F64.infinity()), (0.0, cap))
  modes = curve_of(values, Options { ..sheather_jones, lower, upper }).modes()
  expect modes[0].x.is_near(0.0, 0.01)

  // Further down, a lone value in the tail can have a peak of its own, with or without piles.
  expect 1 <= modes.count(mode => mode.x > center - 3.0) <= 2
}

test "counts with their total get the bandwidth of the values written out" (seed: Int) {
  (model, total) = random_counts(seed)
  var written = List<F64>()
  for index, value in model.values {
    written.grow_by(model.weights[index].to_int(0) else panic("a count is whole"), value)
  }

  options = Options { ..sheather_jones, lower: model.lower, upper: model.upper }
  unit = each(1.0, 0.1, 1e300)
  weights = model.weights.map(count => count * unit)
  counted = curve_of(model.values, Options { ..options, weights, observations: total })
  expect (counted.bandwidth / bandwidth_of(written, options)).is_near(1.0, 1e-7)
}

test "a pile keeps all of its weight in the curve" (seed: Int) {
  (counts, total) = random_counts(seed)
  curve = curve_of(counts.values, Options {
    ..sheather_jones,
    weights: counts.weights,
    lower: counts.lower,
    upper: counts.upper,
    observations: total,
  })

  model = Plain { ..counts, bandwidth: curve.bandwidth }
  for x in model.values + grid(0.0, 10.0, 20) {
    expect curve.cumulative(x).is_near(model.cumulative(x), 1e-12)
  }
}
