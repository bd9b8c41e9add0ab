// A peak's prominence is how far one has to descend from it to reach a higher peak. The highest
// has none to reach, so its prominence is its height. Of equal peaks, the first counts as higher.
// Peaks are compared by their summits, which don't depend on where a flat top's middle was found.
import ./hills { Hill }

// Rounding can make equal peaks differ by up to this share of their height.
const tie_share = 1e-12

// How a peak stands among the others in its row. Peaks that count as equal get the same `height`.
pub data Standing { height: F64, prominence: F64 }

pub fn of_each(row: [Hill]) -> List<Standing> {
  claim result.size == row.size

  leaders = tie_leaders(row)
  summits = leaders.map(leader => row[leader].summit)
  forward = List.filled_by(row.size, i => Climb { from: row[i].start.height, to: summits[i] })
  backward = List.filled_by(row.size, i => Climb { from: row[i].end.height, to: summits[i] })
  left = saddles(forward, (earlier, peak) => earlier >= peak)
  right = saddles(backward.reversed(), (later, peak) => later > peak).reversed()
  List.filled_by(row.size, index => Standing {
    height: row[leaders[index]].peak.height,
    prominence: summits[index] - max(left[index], right[index]),
  })
}

// For each hill, returns the index of the highest one that it ties with, which may be itself.
// Allowing for rounding in each comparison wouldn't do, since three close peaks could then each
// count as higher than another.
fn tie_leaders(row: [Hill]) -> List<Int> {
  var leaders = List.filled_by(row.size, index => index)
  descending = leaders.sorted_by(index => -row[index].summit)
  for rank in 1..descending.size {
    (index, leader) = (descending[rank], leaders[descending[rank - 1]])
    if row[index].summit >= row[leader].summit * (1.0 - tie_share) { leaders[index] = leader }
  }

  leaders
}

type Climb { from: F64, to: F64 }

// For each peak on a walk, returns the lowest height since the last higher peak, or 0 if there was
// no higher one.
fn saddles(walk: [Climb], is_higher: fn(F64, F64) -> Bool) -> List<F64> {
  // These are the peaks that nothing has topped since, each with the lowest height on the way to it
  // from the one before.
  var unbeaten = List<Climb>(), found = List<F64>()
  for climb in walk {
    var lowest = climb.from
    while unbeaten.last() is some(last) and not is_higher(last.to, climb.to) {
      lowest = min(lowest, last.from)
      _ = unbeaten.pop()
    }

    found.push(if unbeaten.is_empty() { 0.0 } else { lowest })
    unbeaten.push(Climb { from: lowest, to: climb.to })
  }

  found
}
