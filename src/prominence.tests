import ./hills { Spot }

// The heights alternate between valleys and peaks, and begin and end with a valley.
fn row_of(heights: [F64]) -> List<Hill> {
  spots = heights.map(height => Spot { position: 0.0, height })
  List.filled_by(spots.size / 2, i => Hill {
    start: spots[2 * i],
    peak: spots[2 * i + 1],
    end: spots[2 * i + 2],
  })
}

expect of_each(row_of([0.0, 9.0, 1.0, 4.0, 3.0, 6.0, 2.0, 8.0, 0.0])) == [9.0, 1.0, 4.0, 7.0]

// Twin peaks with a shallow dip make one prominent peak, and not none or two.
expect of_each(row_of([0.0, 5.0, 4.0, 5.0, 0.0])) == [5.0, 1.0]

// A peak at a limit is measured on its open side.
expect of_each(row_of([4.0, 4.0, 1.0, 6.0, 0.0])) == [3.0, 6.0]
