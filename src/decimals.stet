// Rounds a number down or up to a number of decimal places.
//
// A *round number* is the float nearest to a decimal with that many places. A round zero is never
// -0.

// With 0 the round numbers are whole, and with -3 they're thousands.
pub type Places = Int where -15 <= it <= 15

// No float prints with more digits than this.
const max_digits = 17

// Returns the greatest round number that's at most x, which has to be finite.
pub fn round_down(x: F64, places: Places) -> F64 {
  // This holds because the answer is checked.
  claim result <= x

  // Scaling by a power of ten would itself round, and move 0.29 to 0.28. So this cuts the digits
  // that x prints as. They're the fewest that give x, so it's round just if there are none to cut.
  (digits, exponent) = x.decimal_digits() else panic("only a finite number is rounded")
  extra = -places - exponent
  rounded = if extra <= 0 {
    F64.from_decimal(digits, exponent)
  } else {
    F64.from_decimal(digits.floor_div(Int.pow(10, min(extra, max_digits))), -places)
  }

  if not (rounded <= x) { panic("cutting digits never raises a number") }

  rounded
}

// Returns the least round number that's at least x, which has to be finite.
pub fn round_up(x: F64, places: Places) -> F64 {
  claim result >= x

  // Unlike negating, subtracting from zero never gives -0.
  0.0 - round_down(-x, places)
}
