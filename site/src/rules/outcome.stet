// What one pinpointing did to its boundary, and where each panelist drew the line.
import ./curve { Curve }
import ./levels { Boundary, Score, top_score }
import ./eight_papers { EightPapers, papers_in_all }
import ./proposal { propose }
import ./report { Report }
import ./students
import ./verdicts { Sample, Verdict }

// The papers can't say how far past the lowest or the highest of them a cutoff lies, unless the
// scale ends there.
pub type OwnCutoff = or_lower(Score) | at(Score) | over(Score) | none_high_enough

// `before` and `now` are none where the boundary is unsupported. There's an own cutoff for each
// seat, which is none for someone who didn't finish.
pub data Outcome {
  boundary: Boundary,
  papers: List<Sample>,
  verdicts: List<Verdict>,
  before: Score?,
  now: Score?,
  changing_sides: Int?,
  own_cutoffs: List<OwnCutoff?>,
}

// This is none for a round's own report.
pub fn outcome_of(report: Report) -> Outcome? {
  claim (result is none) == (report.sittings.last()?.eight is none)

  // It's about the latest pinpointing, whose verdicts alone decide the own cutoffs.
  claim if result is some(found) {
    report.sittings.last() is some(latest)
      and latest.eight is some(eight)
      and (found.boundary, found.papers) == (eight.boundary, eight.papers)
      and found.verdicts == latest.verdicts
      and found.own_cutoffs.size == report.panel.members.size
      and every seat, own in found.own_cutoffs {
        own == own_cutoff(eight, latest.verdicts.filter(it => it.seat == seat))
      }
  }

  // No student is counted from a placeholder, or to one.
  claim if result is some(found) {
    earlier = report.sittings[..report.sittings.size - 1].flat_map(it => it.verdicts)
    found.before == propose(earlier).supported(found.boundary)
      and found.now == report.proposal.supported(found.boundary)
      and match (found.before, found.now) {
        (some(from), some(to)) => found.changing_sides == students.changing_sides(from, to)
        else => found.changing_sides is none
      }
  }

  latest = try report.sittings.last()
  eight = try latest.eight
  before = propose(report.verdicts_before_latest()).supported(eight.boundary)
  now = report.proposal.supported(eight.boundary)
  Outcome {
    boundary: eight.boundary,
    papers: eight.papers,
    verdicts: latest.verdicts,
    before,
    now,
    changing_sides: match (before, now) {
      (some(from), some(to)) => students.changing_sides(from, to)
      else => none
    },
    own_cutoffs: List.filled_by(
      report.panel.members.size,
      seat => own_cutoff(eight, latest.verdicts.filter(it => it.seat == seat)),
    ),
  }
}

fn own_cutoff(eight: EightPapers, own: [Verdict]) -> OwnCutoff? {
  spec line = Curve(own, eight.boundary)
  spec lowest = eight.papers[0].score
  spec highest = eight.papers[7].score
  claim match result {
    none => own.size < 8
    some(:or_lower(score)) => score == lowest and line.at(score).reaches_half()
    some(:at(score)) => (lowest < score <= highest or lowest == score == 0)
      and line.at(score).reaches_half()
      and every under in lowest..score { not line.at(under).reaches_half() }
    some(:over(score)) => score == highest
      and every other in lowest..=highest { not line.at(other).reaches_half() }
    some(:none_high_enough) => highest == top_score
      and every other in lowest..=highest { not line.at(other).reaches_half() }
  }

  claim if own.size < 8 { result is none }

  // It never points to a score that the scale doesn't have.
  claim if result is some(:or_lower(score)) { score - 1 >= 0 }
  claim if result is some(:over(score)) { score + 1 <= top_score }

  if own.size < papers_in_all { return none }
  fitted = Curve(own, eight.boundary)
  (first, last) = (eight.papers[0].score, eight.papers[papers_in_all - 1].score)
  for score in first..=last {
    if not fitted.at(score).reaches_half() { continue }
    return if score == first and score > 0 { :or_lower(score) } else { :at(score) }
  }

  if last == top_score { :none_high_enough } else { :over(last) }
}
