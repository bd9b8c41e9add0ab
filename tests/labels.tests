// Regions with round ends.
import kde { Options, Places, Region, Scale }
import sim
import tasks
import ./support/checks { expect_round_ends }
import ./support/helpers { curve_of, ends_of, expect_close, held_in, log_scales, unit_bumps }
import ./support/samples { random_case, random_logged }

fn label(region: Region) -> Text {
  region.intervals.map(interval => "{interval.low} to {interval.high}").join(" and ")
}

fn expect_region(region: Region, expected: Str, probability: F64) {
  expect label(region) == expected
  expect_close([region.probability], [probability])
}

test "round ends widen a region, and leave its threshold" {
  curve = curve_of([0.0, 10.0], unit_bumps)
  tenths = curve.highest_density_region(0.9, places: 1)
  wholes = curve.highest_density_region(0.9, places: 0)
  expect_region(tenths, "-1.7 to 1.7 and 8.3 to 11.7", 0.910869)
  expect_region(wholes, "-2 to 2 and 8 to 12", 0.954500)
  expect_close([tenths.threshold, wholes.threshold], [0.0515678, 0.0515678])

  nothing = curve.highest_density_region(0.0, places: each(0, 1))
  expect nothing.intervals.is_empty() and nothing.probability.bits() == 0
}

test "on log, the ends are round in x" {
  curve = curve_of([1.0, 100.0], Options { scale: :log, bandwidth: :fixed(0.5) })
  region = curve.highest_density_region(0.9, places: 1)
  expect_region(region, "0.1 to 4.2 and 37.7 to 160.5", 0.900204)
  expect_close([region.threshold], [0.00158867])
}

test "on a log axis, the ends are round in x" {
  curve = curve_of([1.0, 100.0], Options { scale: :log_axis, bandwidth: :fixed(0.5) })
  region = curve.highest_density_region(0.9, places: 2)
  expect_region(region, "0.43 to 2.28 and 43.93 to 227.61", 0.902343)
}

test "negative places round to thousands" {
  curve = curve_of([41_000.0, 52_000.0], Options { bandwidth: :fixed(8000.0) })
  expect_region(curve.highest_density_region(0.8, places: -3), "33000 to 60000", 0.832570)
}

test "an end at a round limit stays there" {
  curve = curve_of([0.0, 10.0], Options { ..unit_bumps, weights: [3.0, 1.0], lower: 0.0 })
  expect_region(curve.highest_density_region(0.5, places: 1), "0 to 1", 0.512017)
}

test "round ends print with no stray digits" {
  curve = curve_of([0.17, 0.19], Options { bandwidth: :fixed(0.05) })
  expect_region(curve.highest_density_region(0.8, places: 1), "0.1 to 0.3", 0.932374)
}

test "an end that goes up to zero has no minus sign" {
  region = curve_of([-3.0, -2.0], unit_bumps).highest_density_region(0.95, places: 0)
  expect_region(region, "-5 to 0", 0.975900)
  expect region.intervals[0].high.bits() == 0
}

test "a round end at a limit of -0 has no minus sign" {
  above = curve_of([0.1, 0.2], Options { ..unit_bumps, lower: -0.0, scale: each(Scale.all) })
  below = curve_of([-0.1, -0.2], Options { ..unit_bumps, upper: -0.0 })
  expect above.highest_density_region(0.9, places: 0).intervals[0].low.bits() == 0
  expect below.highest_density_region(0.9, places: 0).intervals[0].high.bits() == 0
}

test "the ends stay where every float is round" {
  curve = curve_of([1_000_000.0, 1_000_010.0], unit_bumps)
  region = curve.highest_density_region(0.9, places: 15)
  expect ends_of(region) == ends_of(curve.highest_density_region(0.9))
  expect_close([region.probability], [0.9])
}

test "intervals that come to touch or overlap are joined, and counted once" {
  touching = curve_of([0.0, 4.0], unit_bumps)
  expect touching.highest_density_region(0.8).intervals.size == 2
  expect_region(touching.highest_density_region(0.8, places: 0), "-2 to 6", 0.977250)

  overlapping = curve_of([0.0, 10.0], unit_bumps)
  expect_region(overlapping.highest_density_region(0.9, places: -1), "-10 to 20", 1.0)
}

test "an end stops at a limit that isn't round" {
  curve = curve_of([1.0, 2.0], Options { bandwidth: :fixed(0.1), lower: 0.25, upper: 2.75 })
  expect_region(curve.highest_density_region(each(0.5, 1.0), places: 0), "0.25 to 2.75", 1.0)
}

test "when one end stops at a limit that isn't round, the other is still round" {
  curve = curve_of([0.4, 1.0], Options { bandwidth: :fixed(0.2), lower: 0.25 })
  expect_region(curve.highest_density_region(0.9, places: 1), "0.25 to 1.2", 0.920657)
}

test "on a log scale, an end stops at -shift" {
  options = Options { scale: each(log_scales), shift: 0.25, bandwidth: :fixed(0.1) }
  region = curve_of([0.0, 0.1], options).highest_density_region(0.9, places: 0)
  expect_region(region, "-0.25 to 1", 1.0)
}

test "round ends on each log scale allow for weights, limits and a shift" {
  (scale, expected, probability) = each(
    (Scale.log_axis, "0 to 200 and 500 to 1600 and 12700 to 25250", 0.926514),
    (:log, "0 to 2100 and 17500 to 25250", 0.902539),
  )

  curve = curve_of([0.0, 900.0, 24_000.0], Options {
    weights: [2.0, 1.0, 1.0],
    lower: 0.0,
    upper: 25_250.0,
    bandwidth: :fixed(0.4),
    scale,
    shift: 100.0,
  })

  expect_region(curve.highest_density_region(0.9, places: -2), expected, probability)
  expect_close([curve.quantile(0.5)], [245.128])
}

test "places outside -15 to 15 are the caller's bug" {
  curve = curve_of([0.0, 10.0], unit_bumps)
  (probability, places) = (each(0.0, 0.9), each(-16, 16, Int.min_value()))
  sim.allow_panics(1)
  expect tasks.isolated(
    () => curve.highest_density_region(probability, places)
  ) fails tasks.StopReport { .. }
}

test "a rounded region holds what it reports, by the plain sum" (
  seed: Int,
  percent: u8,
  places: Places,
) {
  model = random_case(seed)
  (curve, probability) = (model.curve(), F64(percent) / 255.0)
  expect curve.highest_density_region(probability).probability.is_near(probability, 1e-9)
  for count in [0, 1, places] {
    expect_round_ends(curve, probability, count)
    region = curve.highest_density_region(probability, count)
    expect region.probability.is_near(held_in(region, x => model.cumulative(x)), 1e-11)
  }
}

test "a rounded region on a log scale holds what it reports, by the plain sum" (
  seed: Int,
  percent: u8,
  places: Places,
) {
  model = random_logged(seed, each(log_scales))
  (curve, probability) = (model.curve(), F64(percent) / 255.0)
  for count in [0, places] {
    expect_round_ends(curve, probability, count)
    region = curve.highest_density_region(probability, count)
    expect region.probability.is_near(held_in(region, x => model.cumulative(x)), 1e-11)
  }
}
