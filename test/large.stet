// Runs large samples of awkward shapes through every call, and prints how long each took. It takes
// the number of values as an optional argument.
import kde { Curve, Options, Scale }
import random

type WrongAnswer { what: Text }

WrongAnswer is Shown {
  fn text(self) -> Text { @what }
}

fn run(name: Str, values: [F64], options: Options) {
  started = Clock.monotonic()
  :smooth(curve) = kde.estimate(values, options) else fail WrongAnswer { what: "{name}: no curve" }
  built = Clock.monotonic()
  modes = curve.modes()
  counted = Clock.monotonic()
  intervals = curve.highest_density_region(0.9).intervals
  enclosed = Clock.monotonic()
  label = curve.highest_density_region(0.9, places: 1)
  rounded = Clock.monotonic()
  points = curve.points()
  Console.print(
    "{name}: estimate {built - started}, {modes.size} modes {counted - built}, "
      + "region {enclosed - counted}, with round ends {rounded - enclosed}, "
      + "{points.size} points {Clock.monotonic() - rounded}"
  )

  held = intervals.sum(interval => curve.cumulative(interval.high) - curve.cumulative(interval.low))
  if not held.is_near(0.9, 1e-9) { fail WrongAnswer { what: "{name}: the region holds {held}" } }

  if label.probability < held - 1e-9 {
    fail WrongAnswer { what: "{name}: the rounded region holds {label.probability}" }
  }

  for end in label.intervals.flat_map(interval => [interval.low, interval.high]) {
    if end.to_fixed(1).to_float() != end { fail WrongAnswer { what: "{name}: {end} isn't round" } }
  }

  below = curve.cumulative(curve.quantile(0.99))
  if not below.is_near(0.99, 1e-9) {
    fail WrongAnswer { what: "{name}: a quantile is at {below}" }
  }

  if options.weights is none and not options.lower.is_finite() {
    compare_with_plain_sum(name, values, curve, options.scale)
  }
}

fn compare_with_plain_sum(name: Str, values: [F64], curve: Curve, scale: Scale) {
  x = values[0]
  bumps = values.sum(value => {
    distance = if scale == :plain { x - value } else { (x / value).ln() }
    (-0.5 * (distance / curve.bandwidth).powi(2)).exp()
  })

  divisor = if scale == :log { x } else { 1.0 }
  expected = bumps * 0.3989422804014327 / curve.bandwidth / F64(values.size) / divisor
  if not (curve.density(x) / expected).is_near(1.0, 1e-9) {
    fail WrongAnswer { what: "{name}: the density is {curve.density(x)}, and not {expected}" }
  }
}

fn main() {
  count = Env.args().first()?.to_int() else 200_000
  var rng = random.new(1)
  bell = List.filled_by(count, _ => rng.normal())
  heavy_tails = bell.map(value => value / rng.normal())
  weights = bell.map(_ => rng.normal().exp())
  even = List.filled_by(count, index => F64(index))
  amounts = bell.map(value => if rng.chance(0.6) { 0.0 } else { 100.0 + 20.0 * value })

  run("bell", bell, Options {})
  run("bell, Sheather-Jones", bell, Options { bandwidth: :sheather_jones })
  run("mostly zeros, Sheather-Jones", amounts, Options { bandwidth: :sheather_jones })
  run("weighted durations", bell.map(value => value.exp()), Options { weights, lower: 0.0 })
  run("heavy tails, Sheather-Jones", heavy_tails, Options { bandwidth: :sheather_jones })
  run("even between limits, Sheather-Jones", even.map(_ => rng.float()), Options {
    lower: 0.0,
    upper: 1.0,
    bandwidth: :sheather_jones,
  })

  run("one long plateau", even, Options { bandwidth: :fixed(100.0) })
  run("a peak for each value", even[..count / 20], Options { bandwidth: :fixed(0.01) })

  skewed = bell.map(value => (3.0 * value).exp())
  for scale in [Scale.log, :log_axis] {
    by_equation = Options { scale, bandwidth: :sheather_jones }
    run("{scale.name}, bell", skewed, Options { scale })
    run("{scale.name}, bell, Sheather-Jones", skewed, by_equation)
    run("{scale.name}, wide bumps", skewed, Options { scale, bandwidth: :fixed(14.0) })
    run("{scale.name}, mostly zeros", amounts, Options { ..by_equation, lower: 0.0, shift: 1.0 })
    run("{scale.name}, even between limits", even.map(_ => F64.pow(1e12, rng.float())), Options {
      ..by_equation,
      lower: 1.0,
      upper: 1e12,
    })
  }
}
