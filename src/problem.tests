expect "{Problem.outside_limits(3)}" == "the value at index 3 is outside the limits"
expect "{Problem.bad_weight(0)}" == "the weight at index 0 is negative or isn't finite"
