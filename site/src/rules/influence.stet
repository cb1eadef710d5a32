// How much a proposal depends on one panelist, found by fitting again without their verdicts.
import ./levels { Boundary, Score }
import ./proposal { Proposal, propose }
import ./students
import ./verdicts { Verdict }

// The distance to a placeholder means nothing. So `students_moved` is none if it would depend on
// one, and the last three fields count the panelist's verdicts against supported cutoffs alone.
pub data Influence {
  key seat: Size,
  without: Proposal,
  students_moved: Int?,
  matching: Size,
  higher: Size,
  lower: Size,
}

// The verdict gives its paper a level whose supported cutoff the paper didn't reach.
spec fn is_higher(verdict: Verdict, whole: Proposal) -> Bool {
  any boundary in Boundary.all {
    whole.supported(boundary) is some(cutoff)
      and verdict.sample.score < cutoff
      and Int(verdict.level) > Int(boundary)
  }
}

// The verdict denies its paper a level whose supported cutoff the paper reached.
spec fn is_lower(verdict: Verdict, whole: Proposal) -> Bool {
  any boundary in Boundary.all {
    whole.supported(boundary) is some(cutoff)
      and verdict.sample.score >= cutoff
      and Int(verdict.level) <= Int(boundary)
  }
}

spec fn have_the_same_placeholders(a: Proposal, b: Proposal) -> Bool {
  every boundary in Boundary.all {
    if a.supported(boundary) is none or b.supported(boundary) is none {
      a.supported(boundary) == b.supported(boundary)
        and a.cutoffs.at(boundary) == b.cutoffs.at(boundary)
    }
  }
}

pub fn measure(verdicts: [Verdict], whole: Proposal, seat: Size) -> Influence {
  claim result.seat == seat and result.without == propose(verdicts.filter(it => it.seat != seat))
  claim if have_the_same_placeholders(whole, result.without) {
    result.students_moved == students.changing_level(whole.cutoffs, result.without.cutoffs)
  } else {
    result.students_moved is none
  }

  spec own = verdicts.filter(it => it.seat == seat)
  claim result.higher == own.count(it => is_higher(it, whole))
  claim result.lower == own.count(it => is_lower(it, whole))
  claim result.matching + result.higher + result.lower == own.size

  // Someone who gave no verdict is never said to have moved a cutoff or a student.
  claim if own.is_empty() and whole == propose(verdicts) {
    result.without == whole and result.students_moved == 0
  }

  without = propose(verdicts.filter(verdict => verdict.seat != seat))
  is_comparable = Boundary.all.all(boundary => can_compare(whole, without, boundary))
  gaps =
    verdicts.filter(verdict => verdict.seat == seat).map(verdict => levels_over(verdict, whole))
  moved = students.changing_level(whole.cutoffs, without.cutoffs)
  Influence {
    seat,
    without,
    students_moved: if is_comparable { moved } else { none },
    matching: gaps.count(gap => gap == 0),
    higher: gaps.count(gap => gap > 0),
    lower: gaps.count(gap => gap < 0),
  }
}

fn can_compare(a: Proposal, b: Proposal, boundary: Boundary) -> Bool {
  match (a.supported(boundary), b.supported(boundary)) {
    (some(_), some(_)) => true
    (none, none) => a.cutoffs.at(boundary) == b.cutoffs.at(boundary)
    else => false
  }
}

// This is negative if the verdict is lower than the proposal would have it.
fn levels_over(verdict: Verdict, whole: Proposal) -> Int {
  claim (result > 0) == is_higher(verdict, whole) and (result < 0) == is_lower(verdict, whole)

  var gap = 0
  for boundary in Boundary.all {
    cutoff = whole.supported(boundary) else continue
    if verdict.level.reaches(boundary) { gap += 1 }
    if verdict.sample.score >= cutoff { gap -= 1 }
  }

  gap
}

// The most that leaving out any one panelist does to a cutoff, and whose absence does it.
pub type Dependence = steady | shifts(points: Int, seats: List<Size>) | rests_on(seats: List<Size>)

pub fn dependence(influences: [Influence], boundary: Boundary, cutoff: Score) -> Dependence {
  spec losing = influences.filter(it => it.without.supported(boundary) is none)
  claim match result {
    :steady => every it in influences { it.without.supported(boundary) == cutoff }
    :rests_on(seats) => not seats.is_empty() and seats == losing.map(it => it.seat)
    :shifts(points, seats) => points > 0
      and not seats.is_empty()
      and seats
        == influences
          .filter(it => (it.without.cutoffs.at(boundary) - cutoff).abs() == points)
          .map(it => it.seat)
  }

  // A cutoff is never made to look firmer than it is.
  claim if result is :shifts(points, _) {
    every it in influences {
      it.without.supported(boundary) is some(other) and cutoff - points <= other <= cutoff + points
    }
  }

  needed = influences.filter(it => it.without.supported(boundary) is none)
  if not needed.is_empty() { return :rests_on(needed.map(it => it.seat)) }

  most = influences.map(it => it.shift(boundary, cutoff)).max() else 0
  if most == 0 { return :steady }
  :shifts(most, influences.filter(it => it.shift(boundary, cutoff) == most).map(it => it.seat))
}

fn Influence.shift(self, boundary: Boundary, cutoff: Score) -> Int {
  (@without.cutoffs.at(boundary) - cutoff).abs()
}
