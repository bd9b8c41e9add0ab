// A slow, obvious version of a curve on a log scale. It's the plain version, on the logarithms.
import kde { Curve, Options, Scale }
import ./helpers { curve_of }
import ./plain { Plain }

pub data Logged { of_u: Plain, scale: Scale, shift: F64 = 0.0 }

pub fn Logged.u(self, x: F64) -> F64 { (x + @shift).ln() }

pub fn Logged.x(self, u: F64) -> F64 { u.exp() - @shift }

// This takes an x within the limits, though its logarithm may round past them.
pub fn Logged.density(self, x: F64) -> F64 { @density_at_u(@u(x).clamp(@of_u.lower, @of_u.upper)) }

pub fn Logged.density_at_u(self, u: F64) -> F64 { @of_u.density(u) / @divisor(u) }

pub fn Logged.divisor(self, u: F64) -> F64 {
  if @scale == :log { u.exp() } else { 1.0 }
}

pub fn Logged.cumulative(self, x: F64) -> F64 { @of_u.cumulative(@u(x)) }

pub fn Logged.values(self) -> List<F64> { @of_u.values.map(u => @x(u)) }

pub fn Logged.options(self) -> Options {
  Options {
    weights: @of_u.weights,
    lower: @x(@of_u.lower),
    upper: @x(@of_u.upper),
    bandwidth: :fixed(@of_u.bandwidth),
    scale: @scale,
    shift: @shift,
  }
}

// Returns the package's curve for the same input.
pub fn Logged.curve(self) -> Curve { curve_of(@values(), @options()) }
