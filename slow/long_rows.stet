// Checks the modes and a region of very long rows of whole numbers. It takes minutes, so the gate
// leaves it out. Run it with `stet build slow/long_rows.stet -o tmp/long_rows && tmp/long_rows`.
import kde { Curve, Options }

type WrongAnswer { what: Text }

WrongAnswer is Shown {
  fn text(self) -> Text { @what }
}

fn whole_numbers(first: Int, count: Size) -> List<F64> {
  List.filled_by(count, index => F64(first + index))
}

fn curve_of(values: [F64], options: Options) -> Curve {
  :smooth(curve) = kde.estimate(values, options) else panic("the sample is a point mass")
  curve
}

fn check_one_mode(count: Size, width: F64, min_prominence: F64, expected: F64) {
  curve = curve_of(whole_numbers(0, count), Options { bandwidth: :fixed(width) })
  modes = curve.modes(min_prominence)
  [mode] = modes else fail WrongAnswer { what: "{count} values have {modes.size} modes" }
  if not mode.x.is_near(expected, 1e-5 * expected) {
    fail WrongAnswer { what: "{count} values peak at {mode.x}" }
  }
}

fn check_region_of_last_pile() {
  weights = List.filled(1_049_999, 1.0) + [105_000_000.0]
  curve =
    curve_of(whole_numbers(-1_049_999, 1_050_000), Options { weights, bandwidth: :fixed(0.064) })
  region = curve.highest_density_region(0.5)
  [only] = region.intervals
    else fail WrongAnswer { what: "the region has {region.intervals.size} intervals" }
  if not (only.low.is_near(-0.0436722, 1e-7) and only.high.is_near(0.0436722, 1e-7)) {
    fail WrongAnswer { what: "the region is from {only.low} to {only.high}" }
  }

  if not region.probability.is_near(0.5, 1e-9) {
    fail WrongAnswer { what: "the region holds {region.probability}" }
  }
}

fn main() {
  check_one_mode(100_000, 0.6, 0.05, 4.0)
  check_one_mode(3_000_000, 1.35, 0.0, 1_499_999.5)
  check_region_of_last_pile()
  Console.print("The long rows passed")
}
