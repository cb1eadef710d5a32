// For one boundary, the fitted share of verdicts that put a paper at or above it, score by score.
import ./isotonic { Point, Share }
import ./levels { Boundary, Score, score_count, top_score }
import ./verdicts { Verdict }

pub type Curve { pub readonly votes: List<Point>, heights: List<Share> }
  claim @heights.size == score_count

pub fn Curve.new(verdicts: [Verdict], boundary: Boundary) -> Curve {
  votes = count_votes(verdicts, boundary)
  fitted = isotonic.regress(votes)
  var heights = List<Share>()
  for score in 0..score_count { heights.push(height_at(fitted, score)) }
  Curve { votes, heights }
}

pub fn Curve.at(self, score: Score) -> Share { @heights[score] }

// The lowest whole score at which the curve has reached one half.
pub fn Curve.crossing(self) -> Score? {
  claim if result is some(score) { @at(score).reaches_half() }
  claim every score in 0..(result else score_count) { not @at(score).reaches_half() }

  for score in 0..=top_score {
    if @at(score).reaches_half() { return score }
  }

  none
}

spec fn is_tally(point: Point, verdicts: [Verdict], boundary: Boundary) -> Bool {
  point.share.total == verdicts.count(it => it.sample.score == point.score)
    and point.share.yes
      == verdicts.count(it => it.sample.score == point.score and Int(it.level) > Int(boundary))
}

fn count_votes(verdicts: [Verdict], boundary: Boundary) -> List<Point> {
  claim every at in 1..result.size { result[at - 1].score < result[at].score }
  claim every point in result { is_tally(point, verdicts, boundary) }

  var points = List<Point>()
  for score in 0..=top_score {
    invariant every point in points { point.score < score and is_tally(point, verdicts, boundary) }

    cast = verdicts.filter(verdict => verdict.sample.score == score)
    yes = cast.count(verdict => verdict.level.reaches(boundary))
    if cast.size > 0 {
      points.push(Point { score, share: Share { yes, total: cast.size } })
    }
  }

  points
}

// The curve is straight between judged scores. Past the outermost it stays flat, so it can never
// cross one half where nobody has looked.
fn height_at(fitted: [Point], score: Score) -> Share {
  before = fitted.last_where(point => point.score <= score)
  after = fitted.first_where(point => point.score > score)
  match (before, after) {
    (some(left), some(right)) => between(left, right, score)
    (some(only), none) | (none, some(only)) => only.share
    (none, none) => Share { yes: 0, total: 1 }
  }
}

fn between(left: Point, right: Point, score: Score) -> Share {
  require left.score <= score < right.score

  from_left = left.share.yes * right.share.total * (right.score - score)
  from_right = right.share.yes * left.share.total * (score - left.score)
  total = left.share.total * right.share.total * (right.score - left.score)
  Share { yes: from_left + from_right, total }
}
