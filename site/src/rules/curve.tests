import ./examples { judged }

test "the curve is straight between judged scores, and flat past them" {
  curve = Curve(judged([(10, :basic), (15, :advanced)]), :proficient)
  expect [0, 10, 11, 12, 13, 15, 30].map(score => curve.at(score).percent())
    == [0, 0, 20, 40, 60, 100, 100]
  expect curve.crossing() == 13
}

test "verdicts that are out of order are pooled, and an even split counts as reaching half" {
  curve =
    Curve(judged([(20, :basic), (4, :basic), (12, :proficient), (26, :proficient)]), :proficient)
  expect curve.votes.map(point => (Int(point.score), point.share.percent()))
    == [(4, 0), (12, 100), (20, 0), (26, 100)]
  expect [4, 8, 12, 20, 23].map(score => curve.at(score).percent()) == [0, 25, 50, 50, 75]
  expect curve.crossing() == 12
}

test "a curve with no votes in favor never crosses" {
  expect Curve([], :basic).crossing() is none
  expect Curve(judged([(30, :proficient)]), :advanced).crossing() is none
}

test "a curve never falls" (verdicts: List<Verdict>, boundary: Boundary) {
  curve = Curve(verdicts, boundary)
  for score in 1..=top_score { expect not curve.at(score).is_less_than(curve.at(score - 1)) }
}

test "a higher level's curve is never above a lower level's" (verdicts: List<Verdict>) {
  curves = Boundary.all.map(boundary => Curve(verdicts, boundary))
  for score in 0..=top_score {
    expect not curves[0].at(score).is_less_than(curves[1].at(score))
    expect not curves[1].at(score).is_less_than(curves[2].at(score))
  }
}
