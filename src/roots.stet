// Solves an equation in one unknown.

// Returns a point from `low` to `high` where `rising`, a continuous function that goes up, is
// within `tolerance` of zero. If it doesn't reach zero there, this returns the end where it's
// nearest, so the caller has to look at what the answer gives.
//
// This is false position, with the Anderson-Björck rule to stop one end from getting stuck.
pub fn find_zero(low: F64, high: F64, tolerance: F64, rising: fn(F64) -> F64) -> F64 {
  var latest = high, at_latest = rising(high)
  if at_latest <= tolerance { return high }
  var opposite = low, at_opposite = rising(low)
  if at_opposite >= -tolerance { return low }

  for attempt in 0..max_attempts {
    share = if attempt < quick_attempts { at_latest / (at_latest - at_opposite) } else { 0.5 }
    guess = latest + (opposite - latest) * share
    at_guess = rising(guess)
    if at_guess.abs() <= tolerance { return guess }

    if (at_guess < 0.0) == (at_latest < 0.0) {
      progress = 1.0 - at_guess / at_latest
      at_opposite *= if progress > 0.0 { progress } else { 0.5 }
    } else {
      opposite = latest
      at_opposite = at_latest
    }

    latest = guess
    at_latest = at_guess
  }

  latest
}

// After the quick attempts the range is halved each time, until a float can resolve no more.
const quick_attempts = 16
const max_attempts = quick_attempts + 64

test "finds a zero between the ends" {
  expect find_zero(0.0, 2.0, 1e-12, x => x * x - 2.0).is_near(1.41421356237, 1e-10)
}

test "finds a zero beside a long flat stretch" {
  expect find_zero(0.0, 30.0, 1e-6, x => max(1e7 * (x - 29.999), -1.0)).is_near(29.999, 1e-12)
}

test "gives the nearest end when there's no zero" {
  expect find_zero(1.0, 2.0, 1e-12, x => x) == 1.0
  expect find_zero(1.0, 2.0, 1e-12, x => x - 5.0) == 2.0
}
