// Whether a report supports a set of cutoffs, which may be proposed, nudged or adopted. To ask
// about the proposal alone, use `Proposal.supported`.
import ./levels { Boundary, Cutoffs, Level }
import ./proposal { Side, has_near_over, has_near_under, propose, side_without_near_paper }
import ./report { Report }

// Why a cutoff is unsupported.
pub type Reason = unsupported_proposal | nothing_near(Side)

// This is none if the cutoff is supported.
pub fn why_unsupported(report: Report, cutoffs: Cutoffs, boundary: Boundary) -> Reason? {
  spec cutoff = cutoffs.at(boundary)
  spec near = (
    has_near_under(report.verdicts, boundary, cutoff),
    has_near_over(report.verdicts, boundary, cutoff),
  )
  claim (result == :unsupported_proposal) == (report.proposal.supported(boundary) is none)
  claim match result {
    none => near == (true, true)
    some(:unsupported_proposal) => true
    some(:nothing_near(:under)) => near == (false, true)
    some(:nothing_near(:over)) => near == (true, false)
    some(:nothing_near(:both)) => near == (false, false)
  }

  // No student is placed by a cutoff that passes for supported, unless the panel saw a paper fall
  // short within five points under it, and one make the level within five points from it up.
  claim if result is none {
    (any low in report.verdicts {
      cutoff - 5 <= low.sample.score < cutoff and Int(low.level) <= Int(boundary)
    })
      and (any high in report.verdicts {
        cutoff <= high.sample.score <= cutoff + 5 and Int(high.level) > Int(boundary)
      })
  }

  if report.proposal.supported(boundary) is none { return :unsupported_proposal }
  :nothing_near(try side_without_near_paper(report.verdicts, boundary, cutoffs.at(boundary)))
}

pub fn supports_cutoff(report: Report, cutoffs: Cutoffs, boundary: Boundary) -> Bool {
  why_unsupported(report, cutoffs, boundary) is none
}

// Whether the cutoffs at both ends of a level are supported.
pub fn supports_level(report: Report, cutoffs: Cutoffs, level: Level) -> Bool {
  claim result == every boundary in Boundary.all {
    if Int(level) - 1 <= Int(boundary) <= Int(level) {
      why_unsupported(report, cutoffs, boundary) is none
    }
  }

  match level {
    :below_basic => supports_cutoff(report, cutoffs, :basic)
    :basic =>
      supports_cutoff(report, cutoffs, :basic) and supports_cutoff(report, cutoffs, :proficient)
    :proficient =>
      supports_cutoff(report, cutoffs, :proficient) and supports_cutoff(report, cutoffs, :advanced)
    :advanced => supports_cutoff(report, cutoffs, :advanced)
  }
}

// A cutoff that stands where it was proposed has just the support that its proposal has.
pub proof fn agrees_with_the_proposal(report: Report, cutoffs: Cutoffs, boundary: Boundary) {
  require report.proposal == propose(report.verdicts)
  require cutoffs.at(boundary) == report.proposal.cutoffs.at(boundary)
  claim supports_cutoff(report, cutoffs, boundary)
    == (report.proposal.supported(boundary) is not none)
}
