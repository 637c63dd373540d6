// Student's t distribution.
import math { pi }

// Returns the t for which the range from -t to t has this probability.
pub fn critical_value(probability: F64, degrees_of_freedom: Int) -> F64 {
  require degrees_of_freedom >= 1

  // Searching by angle gives the bisection a finite range. 64 halvings exhaust a float.
  var low = 0.0, high = pi / 2.0
  for _ in 0..64 {
    middle = (low + high) / 2.0
    if coverage(middle, degrees_of_freedom) < probability { low = middle } else { high = middle }
  }

  F64(degrees_of_freedom).sqrt() * high.tan()
}

// The probability of the range from -t to t, where t is tan(angle) * sqrt(degrees_of_freedom).
// These are the finite series 26.7.3 and 26.7.4 of Abramowitz and Stegun.
fn coverage(angle: F64, degrees_of_freedom: Int) -> F64 {
  is_odd = degrees_of_freedom % 2 == 1
  cosine = angle.cos()
  var series = 0.0, term = if is_odd { cosine } else { 1.0 }
  for power in degrees_of_freedom % 2..degrees_of_freedom - 1 by 2 {
    series += term
    term *= cosine * cosine * F64(power + 1) / F64(power + 2)
  }

  if is_odd { (angle + angle.sin() * series) * 2.0 / pi } else { angle.sin() * series }
}

test "it agrees with the printed tables" {
  (probability, degrees_of_freedom, expected) = each(
    (0.95, 1, "12.706"),
    (0.95, 2, "4.303"),
    (0.95, 3, "3.182"),
    (0.95, 10, "2.228"),
    (0.95, 1000, "1.962"),
    (0.99, 1, "63.657"),
    (0.99, 4, "4.604"),
    (0.99, 9, "3.250"),
    (0.99, 29, "2.756"),
    (0.999, 1, "636.619"),
    (0.5, 5, "0.727"),
  )

  expect critical_value(probability, degrees_of_freedom).to_fixed(3) == expected
}
