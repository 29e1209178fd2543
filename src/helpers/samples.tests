// Studies whose scores the tests know.
import random
import server/scenarios { TestClient }
import ../../share/scale { SmallestGap }
import ../../share/square
import ../study { Plan }
import ./leads { close_and_reopen, opened, plan_of_four, sample_plan }
import ./testers { enrolled, rate, withdraw }

// Returns Lena and her study, which wants two finishers in each order. It stands like this:
//
//     ABC   Di finished, and then Ann, who had joined first
//     BCA   Bo finished, and Ed has answered one trial
//     CAB   Cy finished but withdrew, and Flo finished
pub fn study_under_way() -> (TestClient, Text) {
  (lena, id) = opened()
  (ann, bo, cy) = (enrolled("ann", id), enrolled("bo", id), enrolled("cy", id))
  (di, ed, flo) = (enrolled("di", id), enrolled("ed", id), enrolled("flo", id))
  rate(di, id, [(7, 6), (4, 5), (2, 1)])
  rate(ann, id, [(3, 7), (3, 3), (6, 2)])
  rate(bo, id, [(5, 7), (3, 3), (6, 2)])
  rate(cy, id, [(1, 1), (1, 1), (1, 1)])
  rate(flo, id, [(2, 5), (7, 4), (4, 4)])
  rate(ed, id, [(1, 2)])
  withdraw(cy, id)
  (lena, id)
}

// Returns Lena and a study of four prototypes, with a finisher in each order. Everyone has rated
// the sharpness of A to D as 1 to 4, and comfort as 7, 6, 5 and 4 from their first trial to their
// last. So each answer shows which prototype and which position it belongs to.
pub fn finished_study_of_four() -> (TestClient, Text) {
  (lena, id) = opened(plan_of_four())
  rate(enrolled("ann", id), id, [(1, 7), (2, 6), (4, 5), (3, 4)])
  rate(enrolled("bo", id), id, [(2, 7), (3, 6), (1, 5), (4, 4)])
  rate(enrolled("cy", id), id, [(3, 7), (4, 6), (2, 5), (1, 4)])
  rate(enrolled("di", id), id, [(4, 7), (1, 6), (3, 5), (2, 4)])
  (lena, id)
}

// Eight prototypes with the longest names. A later letter is sharper, and comfort is all chance.
// It's closed and reopened after every fifth round.
pub fn study_of_eight(rounds: Int) -> (TestClient, Text) {
  names = List.filled_by(8, i => "{i}".repeat(60))
  (lena, id) = opened(Plan { ..sample_plan(names.map(it => it[..])), goal: 50 })
  var rng = random.new(1)
  for i in 0..8 * rounds {
    ratings = square.sequence(8, i % 8).map(it => (1 + it / 2 + rng.below(4), 1 + rng.below(7)))
    rate(enrolled("tester{i}", id), id, ratings)
    if (i + 1) % (8 * 5) == 0 { close_and_reopen(lena, id) }
  }

  (lena, id)
}

// ## Studies from a list of finishers

// A tester's name, and then their sharpness and their comfort, as a digit for each trial.
pub type Finisher = (Text, Text, Text)

pub const case_of_two: List<Finisher> = [
  ("ann", "73", "63"), ("bo", "36", "55"), ("cy", "63", "54"), ("di", "47", "65"),
]

pub const case_of_three: List<Finisher> = [
  ("ann", "743", "653"), ("bo", "435", "642"), ("cy", "463", "454"),
  ("di", "632", "762"), ("ed", "546", "543"), ("flo", "472", "443"),
]

pub fn finish(id: Str, finishers: [Finisher]) {
  for (name, sharpness, comfort) in finishers {
    ratings = List.filled_by(sharpness.size, i => (Int(sharpness[i] - '0'), Int(comfort[i] - '0')))
    rate(enrolled(name, id), id, ratings)
  }
}

// Returns Lena, and a study that these testers have finished. Its goal is 2.
pub fn finished_by(finishers: [Finisher], smallest_gap: SmallestGap = 1.0) -> (TestClient, Text) {
  names = ["Aurora", "Borealis", "Corona"][..finishers[0].1.size]
  (lena, id) = opened(Plan { ..sample_plan(names), smallest_gap })
  finish(id, finishers)
  (lena, id)
}
