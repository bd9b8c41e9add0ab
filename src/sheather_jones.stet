// Sheather and Jones's "solve the equation" rule, which is R's bw.SJ. The best bandwidth depends on
// how sharply the true density bends. That's estimated from a pilot curve, whose own best bandwidth
// depends on the answer. Pilot curves are reflected, so that a cliff at a limit isn't taken for a
// sharp bend.
import math { pi }
import ./bandwidth
import ./cell { Order }
import ./float_range { ScaleOutOfRange }
import ./mixture { Mixture }
import ./roots
import ./sample { Limits, Sample, no_limits }

// A mixture whose roughness is under this is flat, apart from rounding noise.
const flat_roughness = 1e-20

// Two solutions of the Sheather-Jones equation can be missed if their ratio is under this.
const least_growth = 1.01

// Returns the equation's own answer, which takes no notice of piles. The sample has at least two
// distinct values, and `size` is the number of observations.
pub fn solve(sample: Sample, limits: Limits, size: F64) -> F64 fails ScaleOutOfRange {
  pilots = Pilots { sample, limits, size, scale: bandwidth.spread(sample, size, 1.349) }
  pilots.solve(pilots.first_guess())
}

// Lengths here are in units of `scale`, so that their high powers stay in range.
type Pilots { sample: read Sample, limits: Limits, size: F64, scale: F64 }

// The equation can have several solutions, and the guess decides which one is found. Reflection can
// make a row of clusters look even at the usual guess, so with a limit, the search starts as low as
// it would end without one. But it doesn't start below the usual gap between values, where rounded
// data has a solution that puts a spike on each.
fn Pilots.first_guess(self) -> F64 {
  usual = @size.pow(-0.2)
  if @limits == no_limits { return usual }

  // A sample at the end of the floats' range has a curve only because of its limits.
  unlimited = Pilots { ..self, limits: no_limits }.solve(usual) catch ScaleOutOfRange(_) {
    return usual
  }

  min(usual, max(unlimited, median_gap(@sample)) / @scale)
}

// Returns a bandwidth in the sample's own units.
fn Pilots.solve(self, guess: F64) -> F64 fails ScaleOutOfRange {
  // An even sample between two limits asks for ever wider bumps, and these are enough to flatten
  // it.
  widest = @sample.highest() - @sample.lowest()
  second = @roughness(1.24 * @size.pow(-1.0 / 7.0), 2)
  third = @roughness(1.23 * @size.pow(-1.0 / 9.0), 3)
  if second == 0.0 or third == 0.0 { return widest }

  pilot_factor = 1.357 * (second / third).pow(1.0 / 7.0)
  solution = fixed_point(guess, widest / @scale, width => {
    roughness = @roughness(pilot_factor * width.pow(5.0 / 7.0), 2)
    (2.0 * pi.sqrt() * @size * roughness).pow(-0.2)
  })

  if solution is some(width) { @scale * width } else { widest }
}

// Estimates the integral of the square of one of the density's derivatives. The textbook sums a
// kernel of this width over all pairs of values. That equals the integral for a curve whose bumps
// have half the variance, which takes linear time.
fn Pilots.roughness(self, width: F64, order: Order) -> F64 fails ScaleOutOfRange {
  narrower = width / F64.sqrt(2.0)
  integral = Mixture(@sample, @limits, narrower * @scale).roughness(order)
  if integral < flat_roughness { return 0.0 }

  integral / narrower.powi(2 * order + 1) * @size / (@size - 1.0)
}

// Returns a width that `improve` leaves as it is, or none if it finds none up to `widest`. It
// searches outward from a guess. A width that's small enough is always improved to a larger one.
fn fixed_point(guess: F64, widest: F64, improve: fn(F64) -> F64 fails ScaleOutOfRange) -> F64?
    fails ScaleOutOfRange {
  var narrow = guess, wide = guess
  while improve(narrow) < narrow { (narrow, wide) = (narrow / 2.0, narrow) }
  if wide == narrow { (narrow, wide) = try creep_up(guess, widest, improve) }

  (width, _) = roots.narrow(wide, narrow, 1e-8 * narrow, width => improve(width) - width)
  width
}

// Returns the first step on the way up from a guess that ends at a width which `improve` makes
// smaller. A wider pilot curve is smoother, so `improve` never falls as its argument grows, and
// there's no fixed point between a width and its improvement.
fn creep_up(guess: F64, widest: F64, improve: fn(F64) -> F64 fails ScaleOutOfRange) -> (F64, F64)?
    fails ScaleOutOfRange {
  var narrow = guess, improved = improve(guess)
  while improved < widest and narrow < widest {
    wide = max(improved, least_growth * narrow)
    improved = improve(wide)
    if improved < wide { return (narrow, wide) }

    narrow = wide
  }

  none
}

fn median_gap(sample: Sample) -> F64 {
  gaps = List.filled_by(sample.observations.size - 1, index => {
    sample.observations[index + 1].value - sample.observations[index].value
  })

  gaps.sorted()[gaps.size / 2]
}
