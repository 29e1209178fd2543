// Student's t distribution, for a whole number of degrees of freedom.
import math

// The t that chance alone exceeds, in one direction or the other, with the probability `risk`.
pub fn critical_value(degrees: Int, risk: F64) -> F64 {
  require degrees >= 1, 0.0 < risk < 1.0

  // Every t is √degrees × tan(angle) for some angle in this range, so the search can't miss it.
  var low = 0.0, high = math.pi / 2.0
  for _ in 0..40 {
    angle = (low + high) / 2.0
    if chance_within(degrees, angle) < 1.0 - risk { low = angle } else { high = angle }
  }

  F64(degrees).sqrt() * high.tan()
}

// The chance of a t that's nearer to zero than this angle's. The series is finite, so it isn't an
// approximation (Abramowitz and Stegun, 26.7.3 and 26.7.4).
fn chance_within(degrees: Int, angle: F64) -> F64 {
  (is_odd, cosine) = (degrees % 2 == 1, angle.cos())
  var term = if is_odd { cosine } else { 1.0 }, series = 0.0
  for power in degrees % 2..degrees - 1 by 2 {
    series += term
    term *= cosine * cosine * F64(power + 1) / F64(power + 2)
  }

  if is_odd { (angle + angle.sin() * series) * 2.0 / math.pi } else { angle.sin() * series }
}
