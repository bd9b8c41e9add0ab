// Finds the densest part of a mixture, by lowering a level until enough weight lies in the
// stretches where the curve is above it.
import ./hills { PlacedHill, Spot }
import ./island { Island }
import ./mixture { Mixture }
import ./position { Position }
import ./roots

// The search is over a *depth*, which is how many standard deviations from its peak a normal curve
// falls to the level. Weight grows about as evenly with that as with anything. At this depth, the
// level underflows to zero.
const full_depth = 40.0
const depth_precision = 1e-9

// The last step finds a share of the way between the stretches of two close depths, to within this.
const progress_precision = 1e-12

// A range of positions in mixture.islands[island].
pub data Stretch { island: Size, from: Position, to: Position }

// The height is at least `level` in the stretches, and at most `level` elsewhere.
pub data Part { level: F64, stretches: List<Stretch> }

// Returns the narrowest part that has the given share of the weight.
pub fn part(mixture: Mixture, share: F64) -> Part {
  row = hills.row_of(mixture)
  top = row.map(placed => placed.hill.peak.height).max() else panic("every island has a hill")
  if share == 0.0 { return Part { level: top, stretches: [] } }

  whole = above(mixture, row, 0.0)
  if share == 1.0 or share >= share_in(mixture, whole) {
    return Part { level: 0.0, stretches: whole }
  }

  (shallow, deep) = roots.narrow(0.0, full_depth, depth_precision, depth => {
    share_in(mixture, above(mixture, row, level_at(top, depth))) - share
  })

  // Where the curve is flat at the level, the weight jumps between these two. Any of the flat
  // stretch is as good as the rest, so this takes just as much of it as is needed.
  inner = above(mixture, row, level_at(top, shallow))
  outer = above(mixture, row, level_at(top, deep))
  (_, progress) = roots.narrow(0.0, 1.0, progress_precision, progress => {
    share_in(mixture, blend(inner, outer, progress)) - share
  })

  Part { level: level_at(top, deep), stretches: blend(inner, outer, progress) }
}

// Says whether an island is in the part that has all of the weight. It isn't if it's so light that
// its height underflows. Only an island that's close to that needs a scan.
pub fn has_height(island: Island) -> Bool {
  island.height(Position(0.0)) >= F64.smallest_normal()
    or hills.find(island).any(hill => hill.peak.height > 0.0)
}

fn level_at(top: F64, depth: F64) -> F64 { top * (-0.5 * depth * depth).exp() }

// Returns a stretch for each hill. It has no length if the hill doesn't rise above the level.
fn above(mixture: Mixture, row: [PlacedHill], level: F64) -> List<Stretch> {
  row.map(placed => {
    island = mixture.islands[placed.island]
    from = crossing(island, placed.hill.start, placed.hill.peak, level)
    to = crossing(island, placed.hill.end, placed.hill.peak, level)
    Stretch { island: placed.island, from, to }
  })
}

// Returns where the slope from a foot to a peak meets the level, or else the end that's nearest it.
fn crossing(island: Island, foot: Spot, peak: Spot, level: F64) -> Position {
  if peak.height <= level { return peak.position }
  if foot.height >= level { return foot.position }

  hills.root_between(foot, peak, position => island.height(position) - level)
}

fn share_in(mixture: Mixture, stretches: [Stretch]) -> F64 {
  var weight = 0.0
  for stretch in stretches {
    if stretch.from == stretch.to { continue }

    island = mixture.islands[stretch.island]
    weight += island.weight_below(stretch.to) - island.weight_below(stretch.from)
  }

  weight / mixture.total_weight()
}

// Moves each inner stretch's ends toward the outer one's. An end that they share stays exactly
// where it is, so that stretches which meet in a valley still do.
fn blend(inner: [Stretch], outer: [Stretch], progress: F64) -> List<Stretch> {
  require inner.size == outer.size

  List.filled_by(inner.size, index => {
    (near, far) = (inner[index], outer[index])
    from = near.from.toward(far.from, progress)
    to = near.to.toward(far.to, progress)
    Stretch { island: near.island, from, to }
  })
}
