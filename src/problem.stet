// Why a sample was refused. A number in a case is an index into the caller's lists.
pub type Problem =
  | empty
  | bad_limits
  | wrong_weight_count
  | bad_value(Int)
  | outside_limits(Int)
  | bad_weight(Int)
  | bad_bandwidth
  | too_few_observations
  | scale_out_of_range
  | bad_shift
  | no_logarithm(Int)

pub Problem is Shown {
  fn text(self) -> Text {
    match self {
      :empty => "the sample has no value with a weight above zero"
      :bad_limits => "the lower limit is above the upper one, or a limit is NaN"
      :wrong_weight_count => "there has to be one weight for each value"
      :bad_value(index) => "the value at index {index} isn't finite"
      :outside_limits(index) => "the value at index {index} is outside the limits"
      :bad_weight(index) => "the weight at index {index} is negative or isn't finite"
      :bad_bandwidth => "a fixed bandwidth has to be finite and above zero"
      :too_few_observations => "two distinct values take at least two observations"
      :scale_out_of_range => "the curve is too wide or too narrow for 64-bit floats"
      :bad_shift => "a shift has to be finite and not negative, and only a log scale can have one"
      :no_logarithm(index) => "the value at index {index}, plus the shift, isn't above zero"
    }
  }
}
