import random
import ./hills { Spot }
import ./position { Position }

// The heights alternate between valleys and peaks, and begin and end with a valley.
fn row_of(heights: [F64]) -> List<Hill> {
  spots = heights.map(height => Spot { position: Position(0.0), height })
  List.filled_by(spots.size / 2, i => Hill {
    start: spots[2 * i],
    peak: spots[2 * i + 1],
    end: spots[2 * i + 2],
    summit: heights[2 * i + 1],
  })
}

fn prominences_of(heights: [F64]) -> List<F64> {
  of_each(row_of(heights)).map(standing => standing.prominence)
}

expect prominences_of([0.0, 9.0, 1.0, 4.0, 3.0, 6.0, 2.0, 8.0, 0.0]) == [9.0, 1.0, 4.0, 7.0]

// Twin peaks with a shallow dip make one prominent peak, and not none or two.
expect prominences_of([0.0, 5.0, 4.0, 5.0, 0.0]) == [5.0, 1.0]

// A peak at a limit is measured on its open side.
expect prominences_of([4.0, 4.0, 1.0, 6.0, 0.0]) == [3.0, 6.0]

test "peaks within rounding of a higher one are raised to it, and no others" {
  found = of_each(row_of([0.0, 1.0 - 1.4e-12, 0.5, 1.0 - 0.7e-12, 0.5, 1.0, 0.0]))
  expect found.map(standing => standing.height) == [1.0 - 1.4e-12, 1.0, 1.0]
  expect found.map(standing => standing.prominence) == [1.0 - 1.4e-12 - 0.5, 1.0, 0.5]
}

// Walks from a peak until it meets a higher one, and returns the lowest height on the way. That's 0
// if there's no higher one.
fn plain_saddle(heights: [F64], peak: Int, step: Int) -> F64 {
  var lowest = heights[peak], at = peak + step
  while heights.get(at) is some(height) {
    is_higher = height > heights[peak] or (height == heights[peak] and step < 0)
    if at % 2 == 1 and is_higher { return lowest }

    lowest = min(lowest, height)
    at += step
  }

  0.0
}

test "each prominence is what a walk to the next higher peak finds" (seed: Int) {
  // There are few heights, so that peaks often tie.
  var rng = random.new(seed), heights: List<F64> = [F64(rng.below(4))]
  for _ in 0..=rng.below(8) {
    peak = max(heights[heights.size - 1], 1.0) + 1.0 + F64(rng.below(3))
    heights.extend([peak, rng.float() * min(peak, 4.0)].map(height => height.floor()))
  }

  for index, found in prominences_of(heights) {
    peak = 2 * index + 1
    saddle = max(plain_saddle(heights, peak, -1), plain_saddle(heights, peak, 1))
    expect found == heights[peak] - saddle
  }
}
