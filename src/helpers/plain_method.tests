// The method in README.md, done plainly, to compare the app's verdicts with. It shares only t with
// the app, and student.tests checks that.
import ../../share/square
import ../student
import ../verdicts { Headline, Outlook, Verdicts }

pub data Mark { tester: Int, position: Int, prototype: Int, score: Int }

fn mean_of(marks: [Mark], is_in: fn(Mark) -> Bool) -> F64 {
  F64(marks.filter(is_in).sum(it => it.score)) / F64(marks.count(is_in))
}

fn plain_margin(noise: F64, n: Int, k: Int) -> F64 {
  t = student.critical_value((n - 2) * (k - 1), 0.05 / F64(k * (k - 1) / 2))
  t * (2.0 * noise / F64(n)).sqrt()
}

pub fn expect_plain_method_agrees(found: Verdicts, marks: [Mark], k: Int, smallest_gap: F64) {
  (n, overall) = (marks.size / k, mean_of(marks, _ => true))
  var squares = 0.0
  for mark in marks {
    left = F64(mark.score)
      - mean_of(marks, it => it.tester == mark.tester)
      - mean_of(marks, it => it.position == mark.position)
      - mean_of(marks, it => it.prototype == mark.prototype)
      + 2.0 * overall
    squares += left * left
  }

  noise = max(squares / F64((n - 2) * (k - 1)), 1.0 / 12.0)
  margin = plain_margin(noise, n, k)
  expect found.margin.is_near(margin, 1e-9) and found.pairs.size == k * (k - 1) / 2

  means = List.filled_by(k, prototype => mean_of(marks, it => it.prototype == prototype))
  var wins = List.filled(k, 0), losses = List.filled(k, 0), at = 0
  for a in 0..k {
    for b in a + 1..k {
      (higher, lower) = if means[a] > means[b] { (a, b) } else { (b, a) }
      (gap, pair) = (means[higher] - means[lower], found.pairs[at])
      at += 1
      expect pair.first == a and pair.second == b and pair.gap.is_near(gap, 1e-9)
      if gap + margin < smallest_gap {
        expect pair.verdict is :alike
      } else if gap > margin {
        expect pair.verdict == :ahead(higher)
        wins[higher] += 1
        losses[lower] += 1
      } else {
        expect pair.verdict is :too_close
      }
    }
  }

  expect found.headline == match wins.find(k - 1) {
    some(best) => Headline.clear_best(best)
    none => Headline.no_clear_best(square.all(k).filter(it => losses[it] == 0))
  }

  if not found.pairs.any(it => it.verdict is :too_close) {
    expect found.outlook is :settled
    return
  }

  enough = List.filled_by(50, i => i + 1).first_where(rounds => {
    rounds * k > n and plain_margin(noise, rounds * k, k) < smallest_gap / 2.0
  })

  expect found.outlook == match enough {
    some(rounds) => Outlook.wants(rounds)
    none => if n < 50 * k { Outlook.may_exceed_any_goal } else { Outlook.unsettled_by(n / k) }
  }
}
