// Kernel density curves: a smooth picture of a weighted sample.

pub module

import ./src/axis { Axis }
import ./src/bandwidth
import ./src/curve
import ./src/decimals
import ./src/float_range { ScaleOutOfRange }
import ./src/intervals
import ./src/piles
import ./src/problem
import ./src/sample { Limits, Sample }

pub type Curve = curve.Curve
pub type Point = curve.Point
pub type Mode = curve.Mode
pub type Region = curve.Region
pub type Interval = intervals.Interval
pub type Share = curve.Share
pub type Places = decimals.Places
pub type Problem = problem.Problem
pub type Scale = axis.Scale

// How to choose the standard deviation of the bump that's spread over each value.
pub type Bandwidth =
  // A quick and steady rule of thumb, which tends to smooth too much if there are several peaks.
  | silverman
  // This follows peaks and skew more closely, and takes a few times as long.
  | sheather_jones
  | fixed(F64)

pub data Options {
  // One for each value. Only their ratios matter, and a value whose weight is zero is left out.
  weights: List<F64>? = none,

  // Natural limits, such as 0 for durations. Values may lie on them, and bumps are reflected there.
  lower: F64 = -F64.infinity(),
  upper: F64 = F64.infinity(),
  bandwidth: Bandwidth = :silverman,

  // How many independent observations the sample stands for, since more of them earn a narrower
  // bandwidth. If the weights are counts, pass their total. By default, it's worked out from how
  // uneven the weights are.
  observations: Int? = none,

  // A log scale spreads the bumps over u = ln(x + shift), which suits skewed data. Bandwidths are
  // then in units of u, and all other positions are still in the values' own.
  scale: Scale = :plain,

  // This lets a sample on a log scale have zeros. The plain scale has no shift.
  shift: F64 = 0.0,
}

// A sample with one distinct value has no spread to smooth, so it gets no curve and no bandwidth.
pub type Estimate = point_mass(F64) | smooth(Curve)

// Estimates the distribution that the values came from. They can be in any order.
pub fn estimate(values: [F64], options: Options = Options {}) -> Estimate fails Problem {
  spec masses = options.weights else values.map(_ => 1.0)
  spec is_valid = sample.is_valid(values, masses, options.lower, options.upper)
    and has_usable_shift(options)
    and every value in values { not lacks_logarithm(value, options) }

  claim if succeeds { is_valid and has_usable_bandwidth(options) }
  claim if succeeds {
    match result {
      :point_mass(only) => sample.has_all_weight(only, values, masses)
      :smooth(made) => identical(made.lower, options.lower)
        and identical(made.upper, options.upper)
        and made.floor == floor_of(options)
        and every only: F64 { not sample.has_all_weight(only, values, masses) }
    }
  }

  claim if succeeds and result is :smooth(made) {
    (options.observations else 2) >= 2
      and made.bandwidth > 0.0
      and if options.bandwidth is :fixed(width) { made.bandwidth == width } else { true }
  }

  // A refusal never blames input that's sound.
  claim if fails problem {
    match problem {
      :bad_bandwidth => not has_usable_bandwidth(options)
      :too_few_observations => options.observations is some(count) and count < 2
      :scale_out_of_range => is_valid
      :bad_shift => not has_usable_shift(options)
      :no_logarithm(i) => 0 <= i < values.size and lacks_logarithm(values[i], options)
      else => sample.is_at_fault(problem, values, masses, options.lower, options.upper)
    }
  }

  // Bad values, weights and limits are reported before anything about the shift.
  claim if fails :bad_shift or fails :no_logarithm(_) {
    sample.is_valid(values, masses, options.lower, options.upper)
  }

  // Sound input is only ever refused for its scale, and a point mass not even for that.
  spec is_sound = is_valid and has_usable_bandwidth(options)
  claim if is_sound and (options.observations else 2) >= 2 { succeeds or fails :scale_out_of_range }
  claim if is_sound {
    every only: F64 {
      if sample.has_all_weight(only, values, masses) { succeeds }
    }
  }

  weights = options.weights else List.filled(values.size, 1.0)
  limits = Limits { lower: options.lower, upper: options.upper }
  sample.check(values, weights, limits)
  if options.bandwidth is :fixed(width) and not (width.is_finite() and width > 0.0) {
    fail :bad_bandwidth
  }

  check_shift(values, options)
  if sample.only_value(values, weights) is some(value) { return :point_mass(value) }
  if options.observations is some(count) and count < 2 { fail :too_few_observations }

  :smooth(fit(values, weights, limits, options) catch ScaleOutOfRange(_) {
    fail :scale_out_of_range
  })
}

fn check_shift(values: [F64], options: Options) fails Problem {
  if not (options.shift.is_finite() and options.shift >= 0.0) { fail :bad_shift }

  if options.scale == :plain {
    if options.shift != 0.0 { fail :bad_shift }
  } else if values.find_where(value => value <= -options.shift) is some(index) {
    fail :no_logarithm(index)
  }
}

fn fit(values: [F64], weights: [F64], limits: Limits, options: Options) -> Curve {
  claim if succeeds { result.floor == floor_of(options) }

  sorted = Sample(values, weights)
  size = options.observations.map(count => F64(count)) else bandwidth.effective_size(weights)
  along = Axis { scale: options.scale, shift: options.shift }
  chosen = if along.is_logged() {
    (logged, logged_limits) = sorted.logged(limits, along)
    choose(options.bandwidth, logged, logged_limits, size)
  } else {
    choose(options.bandwidth, sorted, limits, size)
  }

  curve.new(sorted, limits, chosen, along)
}

fn choose(rule: Bandwidth, sorted: Sample, limits: Limits, size: F64) -> F64 {
  match rule {
    :silverman => bandwidth.silverman(sorted, size)
    :sheather_jones => piles.widened_bandwidth(sorted, limits, size)
    :fixed(width) => width
  }
}

spec fn has_usable_bandwidth(options: Options) -> Bool {
  if options.bandwidth is :fixed(width) { 0.0 < width < F64.infinity() } else { true }
}

spec fn has_usable_shift(options: Options) -> Bool {
  if options.scale == :plain { options.shift == 0.0 } else { 0.0 <= options.shift < F64.infinity() }
}

spec fn floor_of(options: Options) -> F64 {
  if options.scale == :plain { -F64.infinity() } else { 0.0 - options.shift }
}

spec fn lacks_logarithm(value: F64, options: Options) -> Bool {
  options.scale != :plain and value <= -options.shift
}
