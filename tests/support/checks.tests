// Checks of a curve's answers that several files make.
import kde { Curve, Mode, Places }
import ./helpers { ends_of }

// Checks some quantiles, and those of 0 and 1, against the curve's other answers.
pub fn expect_quantiles(curve: Curve, probabilities: [F64]) {
  whole = curve.highest_density_region(1.0).intervals
  expect curve.quantile(0.0) == whole[0].low and curve.quantile(1.0) == whole[whole.size - 1].high

  var previous = curve.lower
  for probability in [0.0] + probabilities.sorted() + [1.0] {
    x = curve.quantile(probability)
    expect x.is_finite() and previous <= x <= curve.upper
    expect curve.cumulative(x).is_near(probability, 1e-9)
      or curve.cumulative(x.nextafter(-F64.infinity())) < probability <= curve.cumulative(x)
    previous = x
  }
}

// Compares a region with one that's rounded the slow way, from the region with no `places`.
pub fn expect_round_ends(curve: Curve, probability: F64, places: Places) {
  narrowest = curve.highest_density_region(probability)
  var expected = List<F64>()
  for interval in narrowest.intervals {
    low = max(round_neighbors(interval.low, places).0, max(curve.lower, curve.floor))
    high = min(round_neighbors(interval.high, places).1, curve.upper)
    if expected.last() is some(last) and low <= last {
      _ = expected.pop()
    } else {
      expected.push(low)
    }

    expected.push(high)
  }

  region = curve.highest_density_region(probability, places)
  expect ends_of(region) == expected and region.threshold == narrowest.threshold
  expect ends_of(region).all(end => end.is_finite() and (end != 0.0 or end.bits() == 0))
  expect region.probability >= narrowest.probability - 1e-13
  for part in narrowest.intervals {
    expect region.intervals.any(whole => whole.low <= part.low and part.high <= whole.high)
  }
}

// Returns the round numbers on each side of x, by searching the decimals.
fn round_neighbors(x: F64, places: Places) -> (F64, F64) {
  var below = -Int.pow(10, 18), above = Int.pow(10, 18)

  // Out there, dozens of decimals are nearest to each float.
  if x.abs() >= decimal(above, places) { return (x, x) }

  while above - below > 1 {
    middle = (below + above) / 2
    if decimal(middle, places) <= x { below = middle } else { above = middle }
  }

  low = decimal(below, places)
  (low, if low == x { low } else { decimal(above, places) })
}

fn decimal(count: Int, places: Places) -> F64 {
  "{count}e{-places}".to_float() else panic("a decimal is a number")
}

// Returns how far each mode stands above the valley that leads to a higher one. `scan` reads a
// model's density at many places between two values.
pub fn heights_above_valleys(modes: [Mode], scan: fn(F64, F64) -> List<F64>) -> List<F64> {
  valleys = List.filled_by(modes.size - 1, index => {
    scan(modes[index].x, modes[index + 1].x).min() else panic("a scan has points")
  })

  List.filled_by(modes.size, index => {
    density = modes[index].density
    left = modes[..index].find_last_where(other => other.density >= density)
    right = modes[index + 1..].find_where(other => other.density > density)
    on_left = if left is some(at) { valleys[at..index].min() } else { none }
    on_right = if right is some(gap) { valleys[index..index + gap + 1].min() } else { none }
    density - max(on_left else 0.0, on_right else 0.0)
  })
}
