// Chooses a bandwidth from a sample that has at least two distinct values. With equal weights
// and no limits, each rule follows R's formula.
import math { pi }
import ./cell { Order }
import ./mixture { Mixture, ScaleOutOfRange }
import ./roots
import ./sample { Limits, Observation, Sample }

// A mixture whose roughness is under this is flat, apart from rounding noise.
const flat_roughness = 1e-20

// Two solutions of the Sheather-Jones equation can be missed if their ratio is under this.
const least_growth = 1.01

// A share of a gap that's under this comes from rounding a rank. Even that much of the gap to a
// wild outlier would swamp the rest.
const rank_error = 1e-6

// A value is light if it has under this share both of one observation and of the largest weight.
const light_share = 1e-3

// Returns how many independent observations the weights are worth, by Kish's formula. That's the
// number of values when the weights are equal.
pub fn effective_size(weights: [F64]) -> F64 {
  heaviest = weights.max() else panic("a checked sample isn't empty")
  total = weights.sum(weight => weight / heaviest)
  kish = total * (total / weights.sum(weight => (weight / heaviest).powi(2)))

  // It takes two observations to see two distinct values, however uneven their weights are.
  max(kish, 2.0)
}

// Silverman's rule of thumb, which is R's bw.nrd0. `size` is the number of observations.
pub fn silverman(sample: Sample, size: F64) -> F64 {
  0.9 * spread(sample, size, 1.34) * size.pow(-0.2)
}

// Sheather and Jones's "solve the equation" rule, which is R's bw.SJ. The best bandwidth depends on
// how sharply the true density bends. That's estimated from a pilot curve, whose own best bandwidth
// depends on the answer. Pilot curves are reflected, so that a cliff at a limit isn't taken for a
// sharp bend.
pub fn sheather_jones(sample: Sample, limits: Limits, size: F64) -> F64 fails ScaleOutOfRange {
  pilots = Pilots { sample, limits, size, scale: spread(sample, size, 1.349) }
  pilots.solve(pilots.first_guess())
}

// Lengths here are in units of `scale`, so that their high powers stay in range.
type Pilots { sample: read Sample, limits: Limits, size: F64, scale: F64 }

// The equation can have several solutions, and the guess decides which one is found. Reflection can
// make a row of clusters look even at the usual guess, so with a limit, the search starts as low as
// it would end without one. But it doesn't start below the usual gap between values, where rounded
// data has a solution that puts a spike on each.
fn Pilots.first_guess(self) -> F64 {
  usual = @size.pow(-0.2)
  no_limits = Limits { lower: -F64.infinity(), upper: F64.infinity() }
  if @limits == no_limits { return usual }

  // A sample at the end of the floats' range has a curve only because of its limits.
  unlimited = Pilots { ..self, limits: no_limits }.solve(usual) catch ScaleOutOfRange(_) {
    return usual
  }

  min(usual, max(unlimited, median_gap(@sample)) / @scale)
}

// Returns a bandwidth in the sample's own units.
fn Pilots.solve(self, guess: F64) -> F64 fails ScaleOutOfRange {
  // An even sample between two limits asks for ever wider bumps, and these are enough to flatten
  // it.
  widest = @sample.highest() - @sample.lowest()
  second = @roughness(1.24 * @size.pow(-1.0 / 7.0), 2)
  third = @roughness(1.23 * @size.pow(-1.0 / 9.0), 3)
  if second == 0.0 or third == 0.0 { return widest }

  pilot_factor = 1.357 * (second / third).pow(1.0 / 7.0)
  solution = fixed_point(guess, widest / @scale, width => {
    roughness = @roughness(pilot_factor * width.pow(5.0 / 7.0), 2)
    (2.0 * pi.sqrt() * @size * roughness).pow(-0.2)
  })

  if solution is some(width) { @scale * width } else { widest }
}

// Estimates the integral of the square of one of the density's derivatives. The textbook sums a
// kernel of this width over all pairs of values. That equals the integral for a curve whose bumps
// have half the variance, which takes linear time.
fn Pilots.roughness(self, width: F64, order: Order) -> F64 fails ScaleOutOfRange {
  narrower = width / F64.sqrt(2.0)
  integral = Mixture(@sample, @limits, narrower * @scale).roughness(order)
  if integral < flat_roughness { return 0.0 }

  integral / narrower.powi(2 * order + 1) * @size / (@size - 1.0)
}

// Returns a width that `improve` leaves as it is, or none if it finds none up to `widest`. It
// searches outward from a guess. A width that's small enough is always improved to a larger one.
fn fixed_point(guess: F64, widest: F64, improve: fn(F64) -> F64 fails ScaleOutOfRange) -> F64?
    fails ScaleOutOfRange {
  var narrow = guess, wide = guess
  while improve(narrow) < narrow { (narrow, wide) = (narrow / 2.0, narrow) }
  if wide == narrow { (narrow, wide) = try creep_up(guess, widest, improve) }

  (width, _) = roots.narrow(wide, narrow, 1e-8 * narrow, width => improve(width) - width)
  width
}

// Returns the first step on the way up from a guess that ends at a width which `improve` makes
// smaller. A wider pilot curve is smoother, so `improve` never falls as its argument grows, and
// there's no fixed point between a width and its improvement.
fn creep_up(guess: F64, widest: F64, improve: fn(F64) -> F64 fails ScaleOutOfRange) -> (F64, F64)?
    fails ScaleOutOfRange {
  var narrow = guess, improved = improve(guess)
  while improved < widest and narrow < widest {
    wide = max(improved, least_growth * narrow)
    improved = improve(wide)
    if improved < wide { return (narrow, wide) }

    narrow = wide
  }

  none
}

fn median_gap(sample: Sample) -> F64 {
  gaps = List.filled_by(sample.observations.size - 1, index => {
    sample.observations[index + 1].value - sample.observations[index].value
  })

  gaps.sorted()[gaps.size / 2]
}

// Estimates the standard deviation in a way that outliers can't inflate. `normal_range` is the
// interquartile range of the standard normal, which each rule rounds in its own way.
fn spread(sample: Sample, size: F64, normal_range: F64) -> F64 {
  deviation = standard_deviation(sample, size)
  quartiles = quartiles_of(sample, size)
  robust = quartiles.distance / normal_range

  // The quartiles are equal when most of the weight is on one value, give or take a rounding error.
  if robust > 0.0 and not quartiles.differ_by_rounding(deviation, sample.is_logged) {
    min(deviation, robust)
  } else {
    deviation
  }
}

type Quartiles { lower: F64, distance: F64 }

// It takes both tests, since the first alone would catch timestamps, and the second any sample that
// has a wild outlier. A distance between logarithms is already a share of the values' size.
fn Quartiles.differ_by_rounding(self, deviation: F64, are_logged: Bool) -> Bool {
  magnitude = if are_logged { 1.0 } else { max(@lower.abs(), (@lower + @distance).abs()) }
  @distance < 1e-9 * magnitude and @distance < 1e-6 * deviation
}

fn standard_deviation(sample: Sample, size: F64) -> F64 {
  // Values are measured as shares of the range, so that their squares can't overflow or underflow.
  // They're measured from the heaviest, since from a far outlier they could all round to the same.
  heaviest = sample.observations.max_by(item => item.weight) else panic("a sample isn't empty")
  range = sample.highest() - sample.lowest()
  mean = sample.mean_of(value => (value - heaviest.value) / range)
  variance = sample.mean_of(value => ((value - heaviest.value) / range - mean).powi(2))
  range * (variance * size / (size - 1.0)).sqrt()
}

// Adds up the part of each gap between values that lies between the quartiles. The lower one is
// measured from the first such gap, since from a far outlier it would be lost to rounding.
fn quartiles_of(sample: Sample, size: F64) -> Quartiles {
  var weight_below = 0.0, lower = 0.0, distance = 0.0, steps = 0.0
  for index in 1..sample.observations.size {
    (previous, next) = (sample.observations[index - 1], sample.observations[index])
    weight_below += previous.weight
    rank = weight_below * (size / sample.total_weight)
    share_below = share_of_gap_below(0.25, rank, size)
    share = share_of_gap_below(0.75, rank, size) - share_below
    if share > rank_error {
      gap = next.value - previous.value
      if distance == 0.0 { lower = previous.value }
      lower += share_below * gap
      distance += share * gap
      steps += share * (step_of(previous, sample, size) + step_of(next, sample, size)) / 2.0
    }
  }

  // Without weights, quartiles that differ are at least a quarter of a step apart. Weights can put
  // them any sliver apart, which would make the bandwidth tiny, so those count as equal.
  Quartiles { lower, distance: if steps < 0.25 - rank_error { 0.0 } else { distance } }
}

// Each value makes one step, half on each side of it. A light one makes less, in proportion to its
// weight, so a gap is still one step however many values of next to no weight lie in it.
fn step_of(item: Observation, sample: Sample, size: F64) -> F64 {
  min(item.weight * max(size / sample.total_weight, 1.0) / light_share, 1.0)
}

// Returns how much of a gap between two values lies below a quantile, given that `rank` of the
// `size` observations come before the gap. This extends the usual interpolated quantile (R's type
// 7) to ranks that aren't whole.
fn share_of_gap_below(probability: F64, rank: F64, size: F64) -> F64 {
  (1.0 + (size - 1.0) * probability - rank).clamp(0.0, 1.0)
}
