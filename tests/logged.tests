// A slow, obvious version of a curve on a log scale. It's the plain version, on the logarithms.
import kde { Curve, Options, Region, Scale }
import random
import ./plain { Plain, curve_of, random_case }

pub data Logged { of_u: Plain, scale: Scale, shift: F64 = 0.0 }

pub fn Logged.u(self, x: F64) -> F64 { (x + @shift).ln() }

pub fn Logged.x(self, u: F64) -> F64 { u.exp() - @shift }

// This takes an x within the limits, though its logarithm may round past them.
pub fn Logged.density(self, x: F64) -> F64 { @density_at_u(@u(x).clamp(@of_u.lower, @of_u.upper)) }

pub fn Logged.density_at_u(self, u: F64) -> F64 { @of_u.density(u) / @divisor(u) }

pub fn Logged.divisor(self, u: F64) -> F64 {
  if @scale == :log { u.exp() } else { 1.0 }
}

pub fn Logged.cumulative(self, x: F64) -> F64 { @of_u.cumulative(@u(x)) }

pub fn Logged.values(self) -> List<F64> { @of_u.values.map(u => @x(u)) }

pub fn Logged.options(self) -> Options {
  Options {
    weights: @of_u.weights,
    lower: @x(@of_u.lower),
    upper: @x(@of_u.upper),
    bandwidth: :fixed(@of_u.bandwidth),
    scale: @scale,
    shift: @shift,
  }
}

// Returns the package's curve for the same input.
pub fn Logged.curve(self) -> Curve { curve_of(@values(), @options()) }

// Returns a sample that spans up to 13 powers of ten. It may have a shift, unless that would leave
// too few floats under its lowest bump to compare with.
pub fn random_logged(seed: Int, scale: Scale) -> Logged {
  var rng = random.new(seed ^ 1)
  (base, stretch) = (random_case(seed), [0.05, 1.0, 3.0][rng.below(3)])
  of_u = Plain {
    values: base.values.map(u => stretch * u),
    weights: base.weights,
    bandwidth: min(stretch, 0.22) * base.bandwidth,
    lower: stretch * base.lower,
    upper: stretch * base.upper,
  }

  Logged {
    of_u,
    scale,
    shift: if of_u.bandwidth < 1.0 { [0.0, 1.0, 2.5][rng.below(3)] } else { 0.0 },
  }
}

pub fn ends_of(region: Region) -> List<F64> {
  region.intervals.flat_map(interval => [interval.low, interval.high])
}
