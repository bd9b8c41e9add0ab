// Reports the peaks of the curve's hills as modes.

part of curve

// A peak of the density. Its prominence is how far one has to descend from it to reach a higher
// peak, as a share of the highest peak's density. The highest peak's prominence is 1.
pub data Mode { x: F64, density: F64, prominence: F64 }

// Returns the peaks from left to right, including any at a limit. A flat top counts once. To count
// only the peaks that stand out, pass a prominence such as 0.05.
pub fn Curve.modes(self, min_prominence: Share = 0.0) -> List<Mode> {
  claim every mode in result { @least() <= mode.x <= @upper and is_density(mode.density) }

  // The highest peak is never left out, and no peak is less prominent than was asked for.
  claim any mode in result { mode.prominence == 1.0 }
  claim every mode in result {
    mode.prominence >= min_prominence and mode.prominence >= 1e-10
  }

  row = hills.row_of(@mixture)
  standings = prominence.of_each(row.map(placed => placed.hill))
  prominences = standings.map(standing => standing.prominence)
  highest = prominences.max() else panic("every island has a hill")
  if not (0.0 < highest < F64.infinity()) { panic("a mixture has weight") }

  modes = List.filled_by(row.size, index => Mode {
    x: @bounds().value_at(@mixture.islands[row[index].island], row[index].hill.peak.position),
    density: @mixture.density_of(standings[index].height),
    prominence: prominences[index] / highest,
  })

  prove highest / highest == 1.0
  prove every i in 0..row.size {
    if identical(prominences[i], highest) { modes[i].prominence == 1.0 }
  }

  prove any mode in modes { mode.prominence == 1.0 }
  modes.filter(mode => mode.prominence >= max(min_prominence, hills.least_prominence))
}
