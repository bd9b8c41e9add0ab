import random

test "a number goes to the round ones on each side of it, which print plainly" {
  (x, places, expected) = each(
    (1.6448536269515235, 1, "1.6 1.7"),
    (-1.6448536269515235, 0, "-2 -1"),
    (33_456.7, -3, "33000 34000"),
    (0.25, 1, "0.2 0.3"),
    (0.30000000000000004, 1, "0.3 0.4"),
    (0.30000000000000004, 15, "0.3 0.300000000000001"),
    (9.99, 1, "9.9 10"),
    (-0.2, 0, "-1 0"),
    (5e-324, -15, "0 1000000000000000"),
    (-5e-324, 15, "-1e-15 0"),
  )

  expect "{round_down(x, places)} {round_up(x, places)}" == expected
}

test "a round number stays" {
  (x, places) = each(
    (0.29, 2),
    (-0.07, 2),
    (5000.0, -3),
    (999998.3551463731, 15),
    (1e23, -15),
    (F64.max_value(), 15),
    (-F64.max_value(), -15),
  )

  expect round_down(x, places) == x and round_up(x, places) == x
}

test "a round zero has no minus sign" (places: Places) {
  expect round_down(each(0.0, -0.0, 1e-16), places).bits() == 0
  expect round_up(each(0.0, -0.0, -1e-16), places).bits() == 0
}

fn parsed(count: Int, places: Places) -> F64 {
  "{count}e{-places}".to_float() else panic("a decimal is a number")
}

// The longest counts are of steps that are finer than the floats.
test "all that's between two neighboring decimals goes to them" (seed: Int) {
  var rng = random.new(seed)
  for places in -15..=15 {
    for length in 0..=18 {
      count = rng.below(2 * Int.pow(10, length)) - Int.pow(10, length)
      (low, high) = (parsed(count, places), parsed(count + 1, places))
      expect round_down(low, places) == low and round_up(low, places) == low
      for x in [low.nextafter(high), low + rng.float() * (high - low), high.nextafter(low)] {
        if low < x < high {
          expect round_down(x, places) == low and round_up(x, places) == high
        }
      }
    }
  }
}

test "a float is round if its neighbors are several steps away" (seed: Int, places: Places) {
  var rng = random.new(seed)
  x = (1.0 + rng.float()) * F64.pow(10.0, F64(17 - places + rng.below(each(5, 275))))
  expect round_down(x, places) == x and round_up(x, places) == x
}
