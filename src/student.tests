fn printed(degrees: Int, pairs: Int) -> Text {
  critical_value(degrees, 0.05 / F64(pairs)).to_fixed(4)
}

// The first three are for 2 prototypes and 4 testers, 3 and 6, and 8 and 400. The rest are from
// printed tables.
test printed {
  2, 1       => "4.3027"
  8, 3       => "3.0158"
  2_786, 28  => "3.1268"
  1, 1       => "12.7062"
  3, 1       => "3.1824"
  5, 5       => "4.0321"
  7, 10      => "4.0293"
  120, 1     => "1.9799"
  999_999, 1 => "1.9600"
}

// Another way to the same chance: the area under the density from -t to t, by Simpson's rule.
fn area_within(degrees: Int, t: F64) -> F64 {
  (v, steps) = (F64(degrees), 400)
  peak = (((v + 1.0) / 2.0).ln_gamma() - (v / 2.0).ln_gamma()).exp() / (v * math.pi).sqrt()
  var total = 0.0
  for i in 0..=steps {
    x = t * F64(i) / F64(steps)
    weight = if i == 0 or i == steps { 1.0 } else if i % 2 == 1 { 4.0 } else { 2.0 }
    total += weight * (1.0 + x * x / v).pow(-(v + 1.0) / 2.0)
  }

  2.0 * peak * total * t / F64(steps) / 3.0
}

test "t is right to five decimals, for every study up to the largest goal and some beyond it" {
  for side in 2..=8 {
    for rounds in List.filled_by(50, i => i + 1) + [51, 200, 1_001] {
      if side * rounds < 3 { continue }
      (degrees, risk) = ((side * rounds - 2) * (side - 1), 0.05 / F64(side * (side - 1) / 2))
      t = critical_value(degrees, risk)
      expect area_within(degrees, t - 0.000005) < 1.0 - risk < area_within(degrees, t + 0.000005)
    }
  }
}
