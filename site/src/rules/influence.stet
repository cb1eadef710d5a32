// How much a proposal depends on one panelist, found by fitting again without their verdicts.
import ./levels { Boundary, Score }
import ./proposal { Proposal, propose }
import ./students
import ./verdicts { Verdict }

// The distance to a placeholder means nothing. So `students_moved` is none if it would depend on
// one, and the last three fields count the panelist's verdicts against supported cutoffs alone.
pub data Influence {
  key seat: Size,
  without: Proposal,
  students_moved: Int?,
  matching: Size,
  higher: Size,
  lower: Size,
}

pub fn measure(verdicts: [Verdict], whole: Proposal, seat: Size) -> Influence {
  without = propose(verdicts.filter(verdict => verdict.seat != seat))
  is_comparable = Boundary.all.all(boundary => can_compare(whole, without, boundary))
  gaps =
    verdicts.filter(verdict => verdict.seat == seat).map(verdict => levels_over(verdict, whole))
  moved = students.changing_level(whole.cutoffs, without.cutoffs)
  Influence {
    seat,
    without,
    students_moved: if is_comparable { moved } else { none },
    matching: gaps.count(gap => gap == 0),
    higher: gaps.count(gap => gap > 0),
    lower: gaps.count(gap => gap < 0),
  }
}

fn can_compare(a: Proposal, b: Proposal, boundary: Boundary) -> Bool {
  match (a.supported(boundary), b.supported(boundary)) {
    (some(_), some(_)) => true
    (none, none) => a.cutoffs.at(boundary) == b.cutoffs.at(boundary)
    else => false
  }
}

// This is negative if the verdict is lower than the proposal would have it.
fn levels_over(verdict: Verdict, whole: Proposal) -> Int {
  var gap = 0
  for boundary in Boundary.all {
    cutoff = whole.supported(boundary) else continue
    if verdict.level.reaches(boundary) { gap += 1 }
    if verdict.sample.score >= cutoff { gap -= 1 }
  }

  gap
}

// The most that leaving out any one panelist does to a cutoff, and whose absence does it.
pub type Dependence = steady | shifts(points: Int, seats: List<Size>) | rests_on(seats: List<Size>)

pub fn dependence(influences: [Influence], boundary: Boundary, cutoff: Score) -> Dependence {
  needed = influences.filter(it => it.without.supported(boundary) is none)
  if not needed.is_empty() { return :rests_on(needed.map(it => it.seat)) }

  most = influences.map(it => it.shift(boundary, cutoff)).max() else 0
  if most == 0 { return :steady }
  :shifts(most, influences.filter(it => it.shift(boundary, cutoff) == most).map(it => it.seat))
}

fn Influence.shift(self, boundary: Boundary, cutoff: Score) -> Int {
  (@without.cutoffs.at(boundary) - cutoff).abs()
}
