// For one boundary, the fitted share of verdicts that put a paper at or above it, score by score.
import ./isotonic { Point, Share, divides, has_no_more_yes, is_less, is_regression, surplus }
import ./levels { Boundary, Score, score_count, top_score }
import ./verdicts { Verdict }

part proofs/curve

pub type Curve {
  pub readonly votes: List<Point>,
  fitted: ProofOnly<List<Point>>,
  heights: List<Share>,
}
  claim @heights.size == score_count and is_by_score(@votes)
  // The heights are those of the line through the isotonic regression of the votes.
  claim is_regression(@fitted, @votes)
  claim every score in 0..score_count { is_on_line(@fitted, score, @heights[score]) }

spec fn is_by_score(points: [Point]) -> Bool {
  every later in 0..points.size {
    every earlier in 0..later { points[earlier].score < points[later].score }
  }
}

// The line is straight from each point to the next, and flat past the outermost.
spec fn is_on_line(points: [Point], score: Int, height: Share) -> Bool {
  (some(first), some(last)) = (points.first(), points.last()) else return height.yes == 0
  (if score < first.score { height == first.share })
    and (if score >= last.score { height == last.share })
    and every at in 1..points.size {
      if points[at - 1].score <= score < points[at].score {
        is_between(points[at - 1], points[at], score, height)
      }
    }
}

// With its fractions multiplied out, this says that (height - left) / (score - left.score) is
// (right - left) / (right.score - left.score).
spec fn is_between(left: Point, right: Point, score: Int, height: Share) -> Bool {
  rise(left.share, height) * right.share.total * (right.score - left.score)
    == rise(left.share, right.share) * height.total * (score - left.score)
}

spec fn rise(from: Share, to: Share) -> Int { to.yes * from.total - from.yes * to.total }

pub fn Curve.new(verdicts: [Verdict], boundary: Boundary) -> Curve {
  claim are_the_votes(result.votes, verdicts, boundary)

  votes = count_votes(verdicts, boundary)
  fitted = isotonic.regress(votes)
  var heights = List<Share>()
  for score in 0..score_count { heights.push(height_at(fitted, score)) }

  Curve { votes, fitted: proof_only(fitted), heights }
}

pub fn Curve.at(self, score: Score) -> Share {
  claim is_on_line(@fitted, score, result)

  @heights[score]
}

// The lowest whole score at which the curve has reached one half.
pub fn Curve.crossing(self) -> Score? {
  claim if result is some(score) { @at(score).reaches_half() }
  claim every score in 0..(result else score_count) { not @at(score).reaches_half() }

  for score in 0..=top_score {
    if @at(score).reaches_half() { return score }
  }

  none
}

pub proof fn never_falls(curve: Curve, score: Score) {
  require score > 0
  claim not is_less(curve.at(score), curve.at(score - 1))

  line_never_falls(curve, score)
}

pub proof fn crosses_only_once(curve: Curve, score: Score) {
  claim curve.at(score).reaches_half() == (score >= (curve.crossing() else score_count))

  if score > 0 {
    crosses_only_once(curve, score - 1)
    never_falls(curve, score)
  }
}

// A higher level's curve is never above a lower level's, so it can't cross one half any sooner.
pub proof fn curves_are_nested(
  verdicts: [Verdict],
  lower: Boundary,
  over: Curve,
  higher: Boundary,
  under: Curve,
) {
  require Int(lower) <= Int(higher)
  require are_the_votes(over.votes, verdicts, lower)
    and are_the_votes(under.votes, verdicts, higher)
  claim every score in 0..score_count { not is_less(over.at(score), under.at(score)) }
  claim if under.crossing() is some(later) { over.crossing() is some(sooner) and sooner <= later }

  votes_are_nested(verdicts, lower, over.votes, higher, under.votes)
  prove every score in 0..score_count { not is_less(over.at(score), under.at(score)) } by {
    lines_are_nested(under, over, score)
  }
}

// The number of verdicts whose papers a cutoff would put on the other side of the boundary.
pub spec fn overruled(verdicts: [Verdict], boundary: Boundary, cutoff: Int) -> Int {
  verdicts.count(it => (it.sample.score >= cutoff) != (Int(it.level) > Int(boundary)))
}

pub spec fn overrules_fewest(verdicts: [Verdict], boundary: Boundary, cutoff: Int) -> Bool {
  every other in 0..=score_count {
    overruled(verdicts, boundary, cutoff) <= overruled(verdicts, boundary, other)
  }
}

// A paper under the cutoff was judged to fall short, and one at or over it to make the level.
pub spec fn has_both_sides(verdicts: [Verdict], boundary: Boundary, cutoff: Int) -> Bool {
  (any low in verdicts {
    low.sample.score < cutoff and Int(low.level) <= Int(boundary)
  })
    and any high in verdicts {
      high.sample.score >= cutoff and Int(high.level) > Int(boundary)
    }
}

// This judges a crossing by the verdicts alone, so it doesn't depend on how the fit is defined.
pub proof fn crossing_follows_the_verdicts(curve: Curve, verdicts: [Verdict], boundary: Boundary) {
  require are_the_votes(curve.votes, verdicts, boundary)

  spec cutoff = curve.crossing() else score_count
  claim overrules_fewest(verdicts, boundary, cutoff)
  claim if 0 < cutoff < score_count { has_both_sides(verdicts, boundary, cutoff) }

  crossing_divides(curve, cutoff)
  overruled_is_a_surplus(curve.votes, verdicts, boundary, cutoff)

  // What a cutoff overrules grows with the surplus under it, which is least at the crossing.
  prove every other in 0..=score_count {
    overruled(verdicts, boundary, cutoff) <= overruled(verdicts, boundary, other)
  } by {
    overruled_is_a_surplus(curve.votes, verdicts, boundary, other)
  }

  // The two papers are at the nearest judged score on each side.
  if 0 < cutoff < score_count {
    split = count_under(curve.votes, cutoff)
    votes_are_verdicts(curve.votes[split - 1], verdicts, boundary)
    votes_are_verdicts(curve.votes[split], verdicts, boundary)
  }
}

spec fn is_tally(point: Point, verdicts: [Verdict], boundary: Boundary) -> Bool {
  point.share.total == verdicts.count(it => it.sample.score == point.score)
    and point.share.yes
      == verdicts.count(it => it.sample.score == point.score and Int(it.level) > Int(boundary))
}

// There's one point for each judged score, and it counts all of that score's verdicts.
pub spec fn are_the_votes(points: [Point], verdicts: [Verdict], boundary: Boundary) -> Bool {
  is_by_score(points)
    and (every point in points { is_tally(point, verdicts, boundary) })
    and every verdict in verdicts {
      any point in points { point.score == verdict.sample.score }
    }
}

fn count_votes(verdicts: [Verdict], boundary: Boundary) -> List<Point> {
  claim are_the_votes(result, verdicts, boundary)

  var points = List<Point>()
  for score in 0..score_count {
    invariant every verdict in verdicts {
      if verdict.sample.score < score {
        any point in points { point.score == verdict.sample.score }
      }
    }

    invariant every point in points { point.score < score and is_tally(point, verdicts, boundary) }

    cast = verdicts.filter(verdict => verdict.sample.score == score)
    yes = cast.count(verdict => verdict.level.reaches(boundary))
    if cast.size > 0 {
      points.push(Point { score, share: Share { yes, total: cast.size } })
    }
  }

  points
}

// The curve is straight between judged scores. Past the outermost it stays flat, so it can never
// cross one half where nobody has looked.
fn height_at(fitted: [Point], score: Score) -> Share {
  proved require is_by_score(fitted)
  claim is_on_line(fitted, score, result)

  before = fitted.last_where(point => point.score <= score)
  after = fitted.first_where(point => point.score > score)
  match (before, after) {
    (some(left), some(right)) => between(left, right, score)
    (some(only), none) | (none, some(only)) => only.share
    (none, none) => Share { yes: 0, total: 1 }
  }
}

fn between(left: Point, right: Point, score: Score) -> Share {
  require left.score <= score < right.score
  claim is_between(left, right, score, result)

  from_left = left.share.yes * right.share.total * (right.score - score)
  from_right = right.share.yes * left.share.total * (score - left.score)
  total = left.share.total * right.share.total * (right.score - left.score)
  Share { yes: from_left + from_right, total }
}
