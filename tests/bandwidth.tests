import kde { Bandwidth, Options }
import random
import /src/sample { Limits, Sample }
import /src/sheather_jones as equation
import ./support/helpers { bandwidth_of, curve_of, grid, sheather_jones }
import ./support/plain { Plain }
import ./support/samples { random_case, random_counts }
import ./support/textbook

// The yearly rainfall of 70 US cities in inches, which R has as `precip`.
const rainfall: List<F64> = [
  67.0, 54.7, 7.0, 48.5, 14.0, 17.2, 20.7, 13.0, 43.4, 40.2, 38.9, 54.5, 59.8, 48.3, 22.9, 11.5,
  34.4, 35.1, 38.7, 30.8, 30.6, 43.1, 56.8, 40.8, 41.8, 42.5, 31.0, 31.7, 30.2, 25.9, 49.2, 37.0,
  35.9, 15.0, 30.2, 7.2, 36.2, 45.5, 7.8, 33.4, 36.1, 40.2, 42.7, 42.5, 16.2, 39.0, 35.0, 37.0,
  31.4, 37.6, 39.9, 36.2, 42.8, 46.4, 24.7, 49.1, 46.0, 35.9, 7.8, 48.2, 15.2, 32.5, 44.7, 42.6,
  38.8, 17.4, 40.8, 29.1, 14.6, 59.2,
]

expect bandwidth_of(rainfall).is_near(3.847892, 1e-6)

test "Silverman's rule matches its textbook formula" (seed: Int) {
  values = random_case(seed).values
  expected =
    textbook.silverman_of_spread(textbook.unweighted_spread(values, 1.34), F64(values.size))
  expect bandwidth_of(values).is_near(expected, 1e-12)
}

test "Silverman's rule takes weights and observations, and ignores the limits" (seed: Int) {
  model = random_case(seed)
  observations = each(none, some(2), some(500))
  options = Options { weights: model.weights, lower: model.lower, upper: model.upper, observations }
  size = textbook.size_of(model.weights, observations)
  expected = textbook.silverman(model, size)
  expect (bandwidth_of(model.values, options) / expected).is_near(1.0, 1e-9)
}

test "counts with their total give the bandwidth of the sample that they stand for" {
  options = Options { weights: [3.0, 1.0, 2.0, 1.0], observations: 7 }
  expanded = bandwidth_of([1.0, 1.0, 1.0, 2.0, 4.0, 4.0, 50.0])
  expect bandwidth_of([1.0, 2.0, 4.0, 50.0], options).is_near(expanded, 1e-12)
  expect kde.estimate([1.0, 2.0], Options {
    observations: each(1, 0, -1),
  }) fails :too_few_observations
}

test "uneven weights count as fewer observations" {
  values: List<F64> = [1.0, 2.0, 4.0, 9.0]
  weights: List<F64> = [3.0, 1.0, 1.0, 1.0]  // Kish's formula gives 36 / 12.
  expected = bandwidth_of(values, Options { weights, observations: 3 })
  expect bandwidth_of(values, Options { weights }).is_near(expected, 1e-12)
}

test "however uneven the weights are, they count as two observations" {
  // By Kish's formula, these are worth from 1 to 1.9.
  light = each(1e-12, 0.01, 0.1, 0.22)
  options = Options {
    weights: [light, 1.0, light],
    bandwidth: each(Bandwidth.silverman, :sheather_jones),
  }

  values: List<F64> = [1.0, 2.0, 4.0]
  expect bandwidth_of(values, options)
    == bandwidth_of(values, Options { ..options, observations: 2 })
}

test "the bandwidth follows the values' scale, and ignores the weights' scale" (seed: Int) {
  model = random_case(seed)
  scale = each(1e-250, -3.0, 1e250)
  scaled = Options { weights: model.weights.map(weight => weight * scale.abs()) }
  width = bandwidth_of(model.values.map(value => value * scale), scaled) / scale.abs()
  expect width.is_near(bandwidth_of(model.values, Options { weights: model.weights }), 1e-9)
}

test "a wild outlier doesn't widen the bumps" {
  expect bandwidth_of(rainfall + [1e300]) == bandwidth_of(rainfall + [100.0])
}

test "Silverman's rule stays accurate however far and light an outlier is" (seed: Int) {
  var rng = random.new(seed), model = random_case(seed)
  model.values.push(each(1.0, -1.0) * F64.pow(10.0, 150.0 * rng.float()))
  model.weights.push(F64.pow(10.0, -300.0 * rng.float()))
  size = textbook.size_of(model.weights, none)
  expected = textbook.silverman(model, size)
  expect (bandwidth_of(model.values, Options { weights: model.weights }) / expected).is_near(
    1.0,
    1e-9,
  )
}

test "an outlier that weighs next to nothing changes nothing, on either side" {
  options = Options { weights: [1.0, 1.0, 1.0, 1.0, 1e-300] }
  width = bandwidth_of([1.0, 1.0, 4.0, 4.0, each(1e30, -1e30)], options)
  expect width.is_near(bandwidth_of([1.0, 1.0, 4.0, 4.0]), 1e-12)
}

test "values that barely differ, or barely count, still get a curve" {
  expect bandwidth_of([0.3, 0.1 + 0.2]) > 0.0
  expect bandwidth_of([0.0, 1.0], Options { weights: [1.0, 1e-200] }) > 0.0
}

test "a sample that floats can't hold a curve for is refused" {
  expect kde.estimate([-1e308, 1e308]) fails :scale_out_of_range
  expect kde.estimate([0.0, 5e-324]) fails :scale_out_of_range
}

// R's bw.SJ(precip) is 3.93. It bins the values and solves loosely, so only the first digits agree.
expect bandwidth_of(rainfall, sheather_jones).is_near(3.93, 0.02)

// Between two limits the equation may have no solution, and then the bandwidth is the range.
fn expect_solution(model: Plain, size: F64, scale: F64) {
  if model.bandwidth != textbook.range_of(model) {
    expect (model.bandwidth / textbook.sheather_jones_step(model, size, scale)).is_near(1.0, 1e-7)
    return
  }

  expect model.lower.is_finite() and model.upper.is_finite()
  for width in grid(scale * size.pow(-0.2), model.bandwidth, 40) {
    expect textbook.sheather_jones_step(Plain { ..model, bandwidth: width }, size, scale)
      > 0.99 * width
  }
}

test "the Sheather-Jones bandwidth solves the paper's equation" (seed: Int) {
  values = random_case(seed).values
  (lower, upper) = (each(-F64.infinity(), 0.0), each(F64.infinity(), 10.0))
  width = bandwidth_of(values, Options { ..sheather_jones, lower, upper })
  model = Plain { values, weights: values.map(_ => 1.0), bandwidth: width, lower, upper }
  expect_solution(model, F64(values.size), textbook.unweighted_spread(values, 1.349))
}

// The equation can have several solutions, so this checks and returns the one that kde finds.
fn solution_for(model: Plain, size: F64) -> F64 {
  limits = Limits { lower: model.lower, upper: model.upper }
  width = equation.solve(Sample(model.values, model.weights), limits, size)
  expect_solution(Plain { ..model, bandwidth: width }, size, textbook.spread(model, size, 1.349))
  width
}

fn expect_sheather_jones(model: Plain, observations: Int?) {
  width = bandwidth_of(model.values, Options {
    ..sheather_jones,
    weights: model.weights,
    lower: model.lower,
    upper: model.upper,
    observations,
  })

  size = textbook.size_of(model.weights, observations)
  whole = solution_for(model, size)
  rest = textbook.without_piles(model, size)
  if rest.weights == model.weights or textbook.distinct_values(rest).size < 2 {
    expect (width / whole).is_near(1.0, 1e-7)
    return
  }

  of_rest = solution_for(rest, max(size * rest.weights.sum() / model.weights.sum(), 2.0))
  silverman = textbook.silverman(model, size)
  expect (width / max(whole, min(of_rest, silverman))).is_near(1.0, 1e-7)
}

test "Sheather-Jones solves the paper's equation with weights and observations too" (seed: Int) {
  expect_sheather_jones(random_case(seed), each(none, some(2), some(500)))
}

test "with piles, Sheather-Jones goes by the rest, as far up as Silverman's rule" (seed: Int) {
  (model, total) = random_counts(seed)
  expect_sheather_jones(model, each(none, some(12), some(total)))
}

test "Sheather-Jones gives up on an even sample only if no solution is above its first guess" {
  // The first has none. Each of the others has two that a search by doubling steps over.
  (seed, has_solution) = each((183, false), (233, true), (383, true), (792, true))
  model = Plain { ..random_case(seed), lower: 0.0, upper: 10.0 }
  options = Options { ..sheather_jones, weights: model.weights, lower: 0.0, upper: 10.0 }
  width = bandwidth_of(model.values, options)
  expect (width != textbook.range_of(model)) == has_solution

  size = textbook.size_of(model.weights, none)
  expect_solution(Plain { ..model, bandwidth: width }, size, textbook.spread(model, size, 1.349))
}

test "turning a sample and its limits around changes neither rule's bandwidth" (seed: Int) {
  model = random_case(seed)
  options = Options {
    weights: model.weights,
    lower: model.lower,
    upper: model.upper,
    bandwidth: each(Bandwidth.silverman, :sheather_jones),
  }

  turned = Options { ..options, lower: -model.upper, upper: -model.lower }
  width = bandwidth_of(model.values.map(value => -value), turned)
  expect (width / bandwidth_of(model.values, options)).is_near(1.0, 1e-6)
}

test "Sheather-Jones takes weights, limits and any scale" (seed: Int) {
  model = random_case(seed)
  scale = each(1e-250, 1e250)
  options = Options {
    ..sheather_jones,
    weights: model.weights,
    lower: model.lower,
    upper: model.upper,
  }

  scaled = Options { ..options, lower: model.lower * scale, upper: model.upper * scale }
  width = bandwidth_of(model.values.map(value => value * scale), scaled) / scale
  expect (width / bandwidth_of(model.values, options)).is_near(1.0, 1e-6)
}

test "Sheather-Jones gives counts the bandwidth of the sample that they stand for" {
  options = Options { ..sheather_jones, weights: [3.0, 1.0, 2.0, 1.0], observations: 7 }
  expanded = bandwidth_of([1.0, 1.0, 1.0, 2.0, 4.0, 4.0, 50.0], sheather_jones)
  expect bandwidth_of([1.0, 2.0, 4.0, 50.0], options).is_near(expanded, 1e-7)
}

test "Sheather-Jones separates peaks that the rule of thumb runs together" {
  var rng = random.new(1)
  values = List.filled_by(500, index => F64(index % 5) + 0.1 * rng.normal())
  expect curve_of(values, sheather_jones).modes(0.5).size == 5
  expect curve_of(values, Options {}).modes(0.5).size == 1
}

// Returns values around 0.5, 1.5 and so on, all between 0 and the number of clusters.
fn clustered(edit rng: random.Rng, clusters: Size, count: Size) -> List<F64> {
  List.filled_by(count, _ => F64(rng.below(clusters)) + 0.5 + 0.12 * (rng.float() - rng.float()))
}

test "Sheather-Jones finds every cluster of a large sample, whatever its limits" (seed: Int) {
  var rng = random.new(seed)
  clusters = 2 + rng.below(9)
  values = clustered(edit rng, clusters, 200 * clusters)
  (lower, upper) = (each(-F64.infinity(), 0.0), each(F64.infinity(), F64(clusters)))
  modes = curve_of(values, Options { ..sheather_jones, lower, upper }).modes(0.4)
  expect modes.size == clusters
  for index, mode in modes { expect mode.x.is_near(F64(index) + 0.5, 0.1) }
}

test "limits never make Sheather-Jones pass over a solution for a wider one" (seed: Int) {
  var rng = random.new(seed)
  clusters = 3 + rng.below(3)
  values = clustered(edit rng, clusters, 20).sorted()
  (lower, upper) = (0.0, if rng.chance(0.7) { F64(clusters) } else { F64.infinity() })
  chosen = bandwidth_of(values, Options { ..sheather_jones, lower, upper })

  // A solution counts if it's as wide as the one without limits, and as most gaps between values.
  gaps = List.filled_by(19, index => values[index + 1] - values[index]).sorted()
  var width = max(bandwidth_of(values, sheather_jones), gaps[9])
  while width < chosen {
    model = Plain { values, weights: values.map(_ => 1.0), bandwidth: width, lower, upper }
    expect textbook.sheather_jones_step(model, 20.0, textbook.unweighted_spread(values, 1.349))
      > 0.99 * width
    width *= 1.3
  }
}

test "true limits don't flatten five clear clusters" {
  var rng = random.new(1)
  values = List.filled_by(500, index => F64(index % 5) + 0.5 + 0.07 * rng.normal())
  expect curve_of(values, sheather_jones).modes(0.5).size == 5
  expect curve_of(values, Options { ..sheather_jones, lower: 0.0, upper: 5.0 }).modes(0.5).size == 5
}

test "Sheather-Jones doesn't take a limit for a sharp bend" {
  // These are the quantiles of the right half of a bell, the logistic one.
  values = grid(0.0005, 0.9995, 999).map(share => share.atanh())
  expect bandwidth_of(values, Options { ..sheather_jones, lower: 0.0 })
    > 2.0 * bandwidth_of(values, sheather_jones)
  expect bandwidth_of(values.map(value => -value), Options { ..sheather_jones, upper: 0.0 })
    > 2.0 * bandwidth_of(values, sheather_jones)

  even = curve_of(grid(0.005, 0.995, 99), Options { ..sheather_jones, lower: 0.0, upper: 1.0 })
  expect even.bandwidth.is_near(0.99, 1e-12) and even.density(0.0).is_near(1.0, 1e-12)
}

test "a sharp spike at a limit gives Sheather-Jones needles, but not Silverman's rule" {
  values = List.filled_by(1000, index => ((F64(index) + 0.5) / 1000.0).powi(5))
  expect curve_of(values, Options { ..sheather_jones, lower: 0.0 }).modes().size == 89
  expect curve_of(values, Options { lower: 0.0 }).modes().size == 1
}

test "Sheather-Jones isn't thrown by rounded values or a wild outlier" {
  var rng = random.new(3)
  ages = List.filled_by(5000, _ => (40.0 + 12.0 * rng.normal()).round())
  expect curve_of(ages + [1e300], sheather_jones).modes(0.05).size == 1
}

test "limits don't send Sheather-Jones down to a spike on each rounded value" {
  var rng = random.new(3)
  hours = List.filled_by(20_000, _ => F64(rng.below(24)))
  expect bandwidth_of(hours, sheather_jones) < 0.1
  expect bandwidth_of(hours, Options { ..sheather_jones, lower: -0.5, upper: 23.5 }) > 1.0
}

test "Sheather-Jones takes a sample that needs its limit to stay among the floats" {
  last = F64.max_value()
  values = rainfall + [last]
  expect kde.estimate(values, sheather_jones) fails :scale_out_of_range
  expect kde.estimate(values, Options { ..sheather_jones, upper: last }) succeeds
}

test "a fixed width of half the step smooths values that were rounded to whole steps" {
  var rng = random.new(1)
  heights = List.filled_by(100_000, _ => (67.0 + 3.0 * rng.normal()).round())
  expect curve_of(heights, Options {}).modes(0.05).size > 10
  expect curve_of(heights, Options { bandwidth: :fixed(0.5) }).modes(0.05).size == 1
}
