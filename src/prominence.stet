// A peak's prominence is how far one has to descend from it to reach a higher peak. The highest
// has none to reach, so its prominence is its height. Of equal peaks, the first counts as higher.
// Peaks are compared by their summits, which don't depend on where a flat top's middle was found.
import ./hills { Hill }

// Rounding can make equal peaks differ by up to this share of their height.
const tie_share = 1e-12

// Gives peaks that differ only by rounding the same height. Allowing for that in each comparison
// wouldn't do, since three close peaks could then each count as higher than another.
pub fn level_ties(edit row: [Hill]) {
  var level = F64.infinity(), peak_height = 0.0
  for index in List.filled_by(row.size, i => i).sorted_by(i => -row[i].summit) {
    edit hill = row[index]
    if hill.summit >= level * (1.0 - tie_share) {
      hill.summit = level
      hill.peak.height = peak_height
    } else {
      (level, peak_height) = (hill.summit, hill.peak.height)
    }
  }
}

// Returns the prominence of each hill in a row.
pub fn of_each(row: [Hill]) -> List<F64> {
  claim result.size == row.size

  forward = row.map(hill => Climb { from: hill.start.height, to: hill.summit })
  backward = row.reversed().map(hill => Climb { from: hill.end.height, to: hill.summit })
  left = saddles(forward, (earlier, peak) => earlier >= peak)
  right = saddles(backward, (later, peak) => later > peak).reversed()
  List.filled_by(row.size, index => row[index].summit - max(left[index], right[index]))
}

type Climb { from: F64, to: F64 }

// For each peak on a walk, returns the lowest height since the last higher peak, or 0 if there was
// no higher one.
fn saddles(walk: [Climb], is_higher: fn(F64, F64) -> Bool) -> List<F64> {
  // These are the peaks that nothing has topped since, each with the lowest height on the way to it
  // from the one before.
  var unbeaten = List<Climb>(), found = List<F64>()
  for climb in walk {
    var lowest = climb.from
    while unbeaten.last() is some(last) and not is_higher(last.to, climb.to) {
      lowest = min(lowest, last.from)
      _ = unbeaten.pop()
    }

    found.push(if unbeaten.is_empty() { 0.0 } else { lowest })
    unbeaten.push(Climb { from: lowest, to: climb.to })
  }

  found
}
