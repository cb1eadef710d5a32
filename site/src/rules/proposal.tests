import ./examples { judged }
import ./levels { Level, score_count }

fn findings(proposal: Proposal) -> List<Finding> { Boundary.all.map(it => proposal.finding(it)) }

test "a panel that agrees on every score gets its own cutoffs back" (standard: Cutoffs) {
  calls: List<(Score, Level)> =
    List.filled_by(score_count, score => (score, standard.level_of(score)))
  proposal = propose(judged(calls))
  expect proposal.cutoffs == standard
  expect findings(proposal).all(finding => finding == :at_crossing)
}

test "a boundary with nothing on one side is unsupported, and is parked out of the way" {
  proposal = propose(judged([(10, :basic), (20, :proficient)]))
  expect findings(proposal) == [:nothing_below, :at_crossing, :nothing_above]
  expect proposal.cutoffs == Cutoffs(1, 15, 30)
  expect Boundary.all.map(boundary => proposal.supported(boundary)) == [none, 15, none]
}

test "no verdicts, one score, or verdicts that run backward support nothing" {
  backward = judged([(2, :advanced), (15, :basic), (28, :below_basic)])
  one_score = judged([(15, :advanced), (15, :below_basic)])
  for verdicts in [judged([]), one_score, backward] {
    expect not findings(propose(verdicts)).any(finding => finding.is_supported())
  }
}

test "a level that the panel never used still gets a score" {
  proposal = propose(judged([(11, :below_basic), (19, :advanced)]))
  expect proposal.cutoffs == Cutoffs(14, 15, 16)
  expect findings(proposal) == [:moved(15), :at_crossing, :moved(15)]
}

test "a paper's distance is measured from where the cutoff stands after a move" {
  // Both papers are five points from the crossing, so each move takes one out of reach.
  proposal = propose(judged([(10, :below_basic), (20, :advanced)]))
  expect proposal.cutoffs == Cutoffs(14, 15, 16)
  expect findings(proposal) == [:nothing_near(:over), :at_crossing, :nothing_near(:under)]

  // The 20 is six points over the crossing at 14, and Advanced's move brings it within reach.
  nearer = judged(List.filled(3, (12, :below_basic)))
    + judged([(12, :advanced), (12, :advanced), (20, :advanced)])
  expect findings(propose(nearer)) == [:nothing_near(:over), :nothing_near(:over), :moved(14)]
}

test "a near paper is no evidence if its verdict disagrees with the cutoff" {
  // Advanced moves to 16, and the only near paper under it was judged Advanced.
  proposal = propose(judged([(3, :below_basic), (15, :advanced), (17, :basic), (18, :advanced)]))
  expect proposal.cutoffs.advanced == 16 and proposal.finding(:advanced) == :nothing_near(:under)
}

test "a cutoff that is moved past the last judged paper loses its support" {
  proposal = propose(judged([(14, :below_basic), (16, :advanced)]))
  expect findings(proposal) == [:crowded_out, :at_crossing, :moved(15)]

  mirrored = propose(judged([(13, :below_basic), (14, :below_basic), (15, :advanced)]))
  expect findings(mirrored) == [:moved(15), :at_crossing, :crowded_out]
}

test "Proficient moves only to stay within 2 to 29" {
  low = propose(judged([(0, :below_basic), (1, :advanced), (3, :advanced)]))
  expect low.cutoffs == Cutoffs(1, 2, 3)
  expect findings(low) == [:at_crossing, :moved(1), :moved(1)]

  high = propose(judged([(27, :below_basic), (29, :below_basic), (30, :advanced)]))
  expect high.cutoffs == Cutoffs(28, 29, 30)
  expect findings(high) == [:moved(30), :moved(30), :at_crossing]
}

test "a cutoff that sits at its curve's crossing is supported just if it has near papers" (
  verdicts: List<Verdict>,
  boundary: Boundary,
) {
  proposal = propose(verdicts)
  cutoff = proposal.cutoffs.at(boundary)
  is_at_crossing = Curve(verdicts, boundary).crossing() == cutoff
  offsets = verdicts.map(it => (it.sample.score - cutoff, it.level.reaches(boundary)))
  is_near = offsets.any(it => it is (-5..=-1, false)) and offsets.any(it => it is (0..=5, true))
  expect (is_at_crossing and is_near) == (proposal.finding(boundary) == :at_crossing)
  if is_at_crossing and not is_near { expect proposal.finding(boundary) is :nothing_near(_) }
}

test "the order of the verdicts makes no difference" (verdicts: List<Verdict>) {
  expect propose(verdicts) == propose(verdicts.reversed())
}

test "README.md's four verdicts imply the cutoffs that it gives" {
  verdicts = judged([(4, :below_basic), (11, :basic), (19, :proficient), (27, :advanced)])
  expect propose(verdicts).cutoffs == Cutoffs(8, 15, 23)
}
