// Draws the durations of some support calls, and marks where at least 80% of them lie.
import kde { Curve, Options }

const minutes: List<F64> = [
  0.2, 0.4, 0.5, 0.9, 1.1, 1.3, 1.8, 2.2, 2.9, 7.4, 8.1, 8.6, 8.8, 9.1, 9.5, 9.9, 10.6, 11.8,
]

fn describe(curve: Curve) {
  region = curve.highest_density_region(0.8, places: 1)
  for step in 0..=28 {
    x = F64(step) / 2.0
    mark = if region.intervals.any(interval => interval.low <= x <= interval.high) {
      "#"
    } else {
      "."
    }

    bar = mark.repeat((250.0 * curve.density(x)).round().to_int_clamped(0, 70))
    Console.print("{x.to_fixed(1).pad_start(4)} |{bar}")
  }

  Console.print("Bandwidth: {curve.bandwidth.to_fixed(2)} minutes")
  Console.print("Calls under 5 minutes: {(100.0 * curve.cumulative(5.0)).to_fixed(0)}%")
  peaks = curve.modes(min_prominence: 0.05).map(mode => mode.x.to_fixed(1))
  Console.print("Peaks: {peaks.join(" and ")}")

  // The ends are round already, so they're printed as they are, with what the region really holds.
  ranges = region.intervals.map(interval => "{interval.low} to {interval.high}")
  Console.print("{(100.0 * region.probability).floor()}% of calls: {ranges.join(" and ")}")
}

fn main() {
  match kde.estimate(minutes, Options { lower: 0.0, bandwidth: :sheather_jones }) {
    :point_mass(value) => Console.print("Every call took {value} minutes.")
    :smooth(curve) => describe(curve)
  }
}
