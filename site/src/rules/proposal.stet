// The cutoffs that a set of verdicts implies, and whether each one has evidence behind it.
import ./curve { Curve }
import ./levels { Boundary, Cutoffs, Level, Score, top_score }
import ./verdicts { Verdict }

// A cutoff is `moved` off its curve's crossing when that would leave a level with no score, and is
// `crowded_out` if the move takes it past all of its evidence.
pub type Finding = at_crossing | moved(from: Score) | crowded_out | nothing_below | nothing_above

pub fn Finding.is_supported(self) -> Bool { self is :at_crossing | :moved(_) }

pub type Proposal {
  pub readonly cutoffs: Cutoffs,
  basic: Finding,
  proficient: Finding,
  advanced: Finding,
}

pub fn Proposal.finding(self, boundary: Boundary) -> Finding {
  match boundary {
    :basic => @basic
    :proficient => @proficient
    :advanced => @advanced
  }
}

// This is none for an unsupported boundary, whose entry in `cutoffs` is only a placeholder.
pub fn Proposal.supported(self, boundary: Boundary) -> Score? {
  if @finding(boundary).is_supported() { @cutoffs.at(boundary) } else { none }
}

// Whether the boundaries at both ends of a level are supported.
pub fn Proposal.is_settled(self, level: Level) -> Bool {
  match level {
    :below_basic => @basic.is_supported()
    :basic => @basic.is_supported() and @proficient.is_supported()
    :proficient => @proficient.is_supported() and @advanced.is_supported()
    :advanced => @advanced.is_supported()
  }
}

pub fn propose(verdicts: [Verdict]) -> Proposal {
  // A supported cutoff has a paper under it that was judged to fall short, and a paper at or over
  // it that was judged to make the level.
  claim every boundary: Boundary {
    if result.supported(boundary) is some(cutoff) {
      (any low in verdicts {
        low.sample.score < cutoff and Int(low.level) <= Int(boundary)
      })
        and (any high in verdicts {
          high.sample.score >= cutoff and Int(high.level) > Int(boundary)
        })
    }
  }

  basic = Curve(verdicts, :basic).crossing()
  proficient = Curve(verdicts, :proficient).crossing()
  advanced = Curve(verdicts, :advanced).crossing()

  // Every score needs a level even when a boundary wasn't found. So a curve that never reaches half
  // is parked at the top of the scale, as one that starts over half already is at the bottom.
  cutoffs = Cutoffs(basic else top_score, proficient else top_score, advanced else top_score)
  Proposal {
    cutoffs,
    basic: assess(verdicts, :basic, basic, cutoffs.basic),
    proficient: assess(verdicts, :proficient, proficient, cutoffs.proficient),
    advanced: assess(verdicts, :advanced, advanced, cutoffs.advanced),
  }
}

fn assess(verdicts: [Verdict], boundary: Boundary, crossing: Score?, cutoff: Score) -> Finding {
  score = crossing else return :nothing_above
  if score == 0 { return :nothing_below }

  has_low = verdicts.any(it => it.sample.score < cutoff and not it.level.reaches(boundary))
  has_high = verdicts.any(it => it.sample.score >= cutoff and it.level.reaches(boundary))
  if not (has_low and has_high) { return :crowded_out }
  if score == cutoff { :at_crossing } else { :moved(score) }
}
