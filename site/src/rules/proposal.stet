// The cutoffs that a set of verdicts implies, and whether each one has evidence behind it.
import ./curve { Curve, has_both_sides, overrules_fewest }
import ./levels { Boundary, Cutoffs, Score, score_count, top_score }
import ./verdicts { Verdict }

// A paper is only evidence for a cutoff that's within this many points of it.
pub const near_points = 5

pub type Side = under | over | both

// A cutoff is `moved` off its curve's crossing when that would leave a level with no score, and is
// `crowded_out` if the move takes it past all of its evidence. `nothing_near` is for one that has
// papers on both sides, but only distant ones on the side that's named.
pub type Finding =
  | at_crossing
  | moved(from: Score)
  | crowded_out
  | nothing_below
  | nothing_above
  | nothing_near(Side)

fn Finding.is_supported(self) -> Bool { self is :at_crossing | :moved(_) }

pub type Proposal {
  pub readonly cutoffs: Cutoffs,
  basic: Finding,
  proficient: Finding,
  advanced: Finding,
}

pub fn Proposal.finding(self, boundary: Boundary) -> Finding {
  match boundary {
    :basic => @basic
    :proficient => @proficient
    :advanced => @advanced
  }
}

// This is none for an unsupported boundary, whose entry in `cutoffs` is only a placeholder.
pub fn Proposal.supported(self, boundary: Boundary) -> Score? {
  claim if @finding(boundary) is :at_crossing | :moved(_) {
    result == @cutoffs.at(boundary)
  } else {
    result is none
  }

  if @finding(boundary).is_supported() { @cutoffs.at(boundary) } else { none }
}

pub spec fn has_near_under(verdicts: [Verdict], boundary: Boundary, cutoff: Int) -> Bool {
  any low in verdicts {
    1 <= cutoff - low.sample.score <= 5 and Int(low.level) <= Int(boundary)
  }
}

pub spec fn has_near_over(verdicts: [Verdict], boundary: Boundary, cutoff: Int) -> Bool {
  any high in verdicts {
    0 <= high.sample.score - cutoff <= 5 and Int(high.level) > Int(boundary)
  }
}

// Only one finding fits any verdicts, crossing and cutoff.
spec fn Proposal.follows(self, verdicts: [Verdict], boundary: Boundary, crossing: Score?) -> Bool {
  cutoff = @cutoffs.at(boundary)
  was_moved = crossing is some(score) and score > 0 and 1 <= (cutoff - score).abs() <= 2
  near = (has_near_under(verdicts, boundary, cutoff), has_near_over(verdicts, boundary, cutoff))
  @cutoffs.moved_only_for_room(boundary, crossing else top_score) and match @finding(boundary) {
    :at_crossing => crossing == cutoff and near == (true, true)
    :moved(from) => was_moved and crossing == from and near == (true, true)
    :crowded_out => was_moved and not has_both_sides(verdicts, boundary, cutoff)
    :nothing_below => crossing == 0
    :nothing_above => crossing is none
    :nothing_near(side) => (crossing == cutoff or was_moved)
      and has_both_sides(verdicts, boundary, cutoff)
      and match side {
        :under => near == (false, true)
        :over => near == (true, false)
        :both => near == (false, false)
      }
  }
}

pub fn propose(verdicts: [Verdict]) -> Proposal {
  // Within five points of a supported cutoff, a paper under it was judged to fall short, and a
  // paper at or over it was judged to make the level.
  claim every boundary: Boundary {
    if result.supported(boundary) is some(cutoff) {
      (any low in verdicts {
        cutoff - 5 <= low.sample.score < cutoff and Int(low.level) <= Int(boundary)
      })
        and (any high in verdicts {
          cutoff <= high.sample.score <= cutoff + 5 and Int(high.level) > Int(boundary)
        })
    }
  }

  // Each cutoff is at its own curve's crossing, or at most two points away to make room. It's only
  // unsupported if the curve never crosses, if that move takes it past its evidence, or if its
  // evidence is too far away.
  claim every boundary: Boundary {
    result.follows(verdicts, boundary, Curve(verdicts, boundary).crossing())
  }

  // Unless a cutoff had to move, no other would overrule fewer of the panel's verdicts.
  claim every boundary: Boundary {
    if Curve(verdicts, boundary).crossing() == result.cutoffs.at(boundary) {
      overrules_fewest(verdicts, boundary, result.cutoffs.at(boundary))
    }
  }

  // No student passes or fails to make room for another level: Proficient's own curve decides. The
  // exceptions are the two scores at each end, since two levels fail and two pass.
  claim every score in 2..=top_score - 2 {
    (result.cutoffs.level_of(score) is :proficient | :advanced)
      == Curve(verdicts, :proficient).at(score).reaches_half()
  }

  // By the verdicts alone, passing begins at a score that overrules the fewest of them, or as near
  // to one as the scale allows.
  claim any best in 0..=score_count {
    overrules_fewest(verdicts, :proficient, best)
      and result.cutoffs.proficient == best.clamp(2, top_score - 1)
  }

  basic = Curve(verdicts, :basic).crossing()
  proficient = Curve(verdicts, :proficient).crossing()
  advanced = Curve(verdicts, :advanced).crossing()

  spec low = Curve(verdicts, :basic)
  spec middle = Curve(verdicts, :proficient)
  spec high = Curve(verdicts, :advanced)
  proof curve.curves_are_nested(verdicts, :basic, low, :proficient, middle)
  proof curve.curves_are_nested(verdicts, :proficient, middle, :advanced, high)
  proof curve.crossing_follows_the_verdicts(low, verdicts, :basic)
  proof curve.crossing_follows_the_verdicts(middle, verdicts, :proficient)
  proof curve.crossing_follows_the_verdicts(high, verdicts, :advanced)
  prove every score in 0..=top_score {
    middle.at(score).reaches_half() == (score >= (proficient else score_count))
  } by {
    curve.crosses_only_once(middle, score)
  }

  // Every score needs a level even when a boundary wasn't found. So a curve that never reaches half
  // is parked at the top of the scale, as one that starts over half already is at the bottom.
  cutoffs = Cutoffs(basic else top_score, proficient else top_score, advanced else top_score)
  Proposal {
    cutoffs,
    basic: assess(verdicts, :basic, basic, cutoffs.basic),
    proficient: assess(verdicts, :proficient, proficient, cutoffs.proficient),
    advanced: assess(verdicts, :advanced, advanced, cutoffs.advanced),
  }
}

fn assess(verdicts: [Verdict], boundary: Boundary, crossing: Score?, cutoff: Score) -> Finding {
  score = crossing else return :nothing_above
  if score == 0 { return :nothing_below }

  has_low = verdicts.any(it => it.sample.score < cutoff and not it.level.reaches(boundary))
  has_high = verdicts.any(it => it.sample.score >= cutoff and it.level.reaches(boundary))
  if not (has_low and has_high) { return :crowded_out }

  if side_without_near_paper(verdicts, boundary, cutoff) is some(side) {
    return :nothing_near(side)
  }

  if score == cutoff { :at_crossing } else { :moved(score) }
}

// This is none if each side of the cutoff has a near paper whose verdict agrees with it.
pub fn side_without_near_paper(verdicts: [Verdict], boundary: Boundary, cutoff: Score) -> Side? {
  low_is_near = verdicts.any(
    it => cutoff - near_points <= it.sample.score < cutoff and not it.level.reaches(boundary)
  )
  high_is_near = verdicts.any(
    it => cutoff <= it.sample.score <= cutoff + near_points and it.level.reaches(boundary)
  )
  match (low_is_near, high_is_near) {
    (true, true) => none
    (false, true) => :under
    (true, false) => :over
    (false, false) => :both
  }
}
