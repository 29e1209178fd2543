// The figures here are worked out by hand from the ratings in `study_under_way`.
import server/scenarios { anonymous }
import ./account { signed_in }
import ./main { play }
import ./progress { study_under_way }

// The number of answers, and the sums of their sharpness and their comfort.
fn sums(scores: Scores) -> (Int, Int, Int) {
  (scores.answer_count(), scores.sharpness.sum(it => Int(it)), scores.comfort.sum(it => Int(it)))
}

test "the balanced results have just Di, Bo and Flo" with scenarios {
  play(() => {
    (lena, id) = study_under_way()
    found = lena.send(Server.results.of_study(id, :balanced))
    expect found.tester_count == 3
    expect found.by_prototype.map(it => sums(it.overall)) == [(3, 20, 12), (3, 13, 16), (3, 7, 9)]
    expect found.by_position.map(sums) == [(3, 14, 18), (3, 14, 12), (3, 12, 7)]
  })
}

test "everyone's results add Ann and Ed, but not Cy, who withdrew" with scenarios {
  play(() => {
    (lena, id) = study_under_way()
    found = lena.send(Server.results.of_study(id, :everyone))
    expect found.tester_count == 5
    expect found.by_prototype.map(it => sums(it.overall)) == [(4, 23, 19), (5, 17, 21), (4, 13, 11)]
    expect found.by_position.map(sums) == [(5, 18, 27), (4, 17, 15), (4, 18, 9)]
  })
}

test "a tester, an admin or a visitor gets neither results nor progress" with scenarios {
  play(() => {
    (_, id) = study_under_way()
    for (outsider, status) in [
      (signed_in("ann"), 403), (signed_in("admin"), 404), (anonymous(), 401),
    ] {
      expect outsider.post_call(Server.results.of_study(id, :everyone)).status() == status
      expect outsider.post_call(Server.progress.of_study(id)).status() == status
    }
  })
}
