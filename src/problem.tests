expect "{Problem.outside_limits(3)}" == "the value at index 3 is outside the limits"
expect "{Problem.bad_weight(0)}" == "the weight at index 0 is negative or isn't finite"
expect "{Problem.bad_value(7)}" == "the value at index 7 isn't finite"
expect "{Problem.empty}" == "the sample has no value with a weight above zero"
expect "{Problem.bad_limits}" == "the lower limit is above the upper one, or a limit is NaN"
expect "{Problem.wrong_weight_count}" == "there has to be one weight for each value"
expect "{Problem.bad_bandwidth}" == "a fixed bandwidth has to be finite and above zero"
expect "{Problem.too_few_observations}" == "two distinct values take at least two observations"
expect "{Problem.scale_out_of_range}" == "the curve is too wide or too narrow for 64-bit floats"
expect "{Problem.no_logarithm(1)}" == "the value at index 1, plus the shift, isn't above zero"

expect "{Problem.bad_shift}"
  == "a shift has to be finite and not negative, and only a log scale can have one"
