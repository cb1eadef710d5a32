part of curve

const half = Share { yes: 1, total: 2 }

// The number of points whose scores are under this one.
spec fn count_under(points: [Point], score: Int) -> Int {
  require is_by_score(points)
  claim 0 <= result <= points.size
  claim every at in 0..points.size { (at < result) == (points[at].score < score) }

  points.find_where(point => point.score >= score) else points.size
}

proof fn fit_never_falls(curve: Curve, earlier: Int, later: Int) {
  require 0 <= earlier <= later < curve.fitted.size
  claim not is_less(curve.fitted[later].share, curve.fitted[earlier].share)

  (votes, fitted) = (curve.votes, curve.fitted)
  isotonic.fits_are_in_order(
    votes,
    earlier,
    fitted[earlier].share,
    votes,
    later,
    fitted[later].share,
  )
}

proof fn segment_stays_within_its_ends(left: Point, right: Point, score: Int, height: Share) {
  require left.score <= score < right.score and not is_less(right.share, left.share)
  require is_between(left, right, score, height)
  claim not is_less(height, left.share) and not is_less(right.share, height)
  claim if score == left.score { not is_less(left.share, height) }

  prove rise(height, right.share) * left.share.total * (right.score - left.score)
    == rise(left.share, right.share) * height.total * (right.score - score)
}

proof fn segment_never_falls(left: Point, right: Point, score: Int, before: Share, height: Share) {
  require left.score < score < right.score and not is_less(right.share, left.share)
  require is_between(left, right, score - 1, before) and is_between(left, right, score, height)
  claim not is_less(height, before)

  scale = left.share.total * right.share.total * (right.score - left.score)
  scaled_shares_compare(
    before,
    mix(left, right, score - 1),
    scale,
    height,
    mix(left, right, score),
    scale,
  )
}

// The numerator of a height on a segment.
spec fn mix(left: Point, right: Point, score: Int) -> Int {
  left.share.yes * right.share.total * (right.score - score)
    + right.share.yes * left.share.total * (score - left.score)
}

// If low is a/b, high is c/d and a/b ≤ c/d, then low ≤ high.
proof fn scaled_shares_compare(low: Share, a: Int, b: Int, high: Share, c: Int, d: Int) {
  require b > 0 and d > 0 and a * d <= c * b
  require low.yes * b == a * low.total and high.yes * d == c * high.total
  claim not is_less(high, low)
}

// If a segment from a to b is under one from c to d at both ends, it's under it all the way.
proof fn segments_are_nested(
  a: Point,
  b: Point,
  low: Share,
  c: Point,
  d: Point,
  high: Share,
  score: Int,
) {
  require a.score <= score < b.score and a.score == c.score and b.score == d.score
  require not is_less(c.share, a.share) and not is_less(d.share, b.share)
  require is_between(a, b, score, low) and is_between(c, d, score, high)
  claim not is_less(high, low)

  width = b.score - a.score
  (low_scale, high_scale) = (a.share.total * b.share.total, c.share.total * d.share.total)
  mul_nonnegative(rise(a.share, c.share), b.share.total * d.share.total * (b.score - score))
  mul_nonnegative(rise(b.share, d.share), a.share.total * c.share.total * (score - a.score))
  mul_monotonic(mix(a, b, score) * high_scale, mix(c, d, score) * low_scale, width)
  scaled_shares_compare(
    low,
    mix(a, b, score),
    low_scale * width,
    high,
    mix(c, d, score),
    high_scale * width,
  )
}

// The line is no higher before a fitted point, and no lower after it.
proof fn line_passes(curve: Curve, at: Int, score: Score) {
  require 0 <= at < curve.fitted.size

  spec point = curve.fitted[at]
  claim if score <= point.score { not is_less(point.share, curve.heights[score]) }
  claim if score >= point.score { not is_less(curve.heights[score], point.share) }

  (fitted, height) = (curve.fitted, curve.heights[score])
  next = count_under(curve.votes, score + 1)
  if at < next { fit_never_falls(curve, at, next - 1) } else { fit_never_falls(curve, next, at) }
  if 0 < next < fitted.size {
    fit_never_falls(curve, next - 1, next)
    segment_stays_within_its_ends(fitted[next - 1], fitted[next], score, height)
  }
}

proof fn line_never_falls(curve: Curve, score: Score) {
  require score > 0
  claim not is_less(curve.heights[score], curve.heights[score - 1])

  (fitted, before, height) = (curve.fitted, curve.heights[score - 1], curve.heights[score])
  next = count_under(curve.votes, score)
  if next < fitted.size and fitted[next].score == score {
    line_passes(curve, next, score - 1)
    line_passes(curve, next, score)
  } else if 0 < next < fitted.size {
    fit_never_falls(curve, next - 1, next)
    segment_never_falls(fitted[next - 1], fitted[next], score, before, height)
  }
}

proof fn lines_are_nested(under: Curve, over: Curve, score: Score) {
  require has_no_more_yes(under.votes, over.votes)
  claim not is_less(over.heights[score], under.heights[score])

  (low, high) = (under.fitted, over.fitted)
  prove every at in 0..low.size { not is_less(high[at].share, low[at].share) } by {
    isotonic.fits_are_in_order(under.votes, at, low[at].share, over.votes, at, high[at].share)
  }

  next = count_under(under.votes, score + 1)
  if 0 < next < low.size {
    segments_are_nested(
      low[next - 1],
      low[next],
      under.heights[score],
      high[next - 1],
      high[next],
      over.heights[score],
      score,
    )
  }
}

proof fn votes_are_nested(
  verdicts: [Verdict],
  lower: Boundary,
  many: [Point],
  higher: Boundary,
  few: [Point],
) {
  require Int(lower) <= Int(higher)
  require are_the_votes(many, verdicts, lower) and are_the_votes(few, verdicts, higher)
  claim has_no_more_yes(few, many)

  scores_line_up(few, many)
}

proof fn scores_line_up(a: [Point], b: [Point]) {
  require is_by_score(a) and is_by_score(b)
  require every point in a {
    any other in b { other.score == point.score }
  }

  require every point in b {
    any other in a { other.score == point.score }
  }

  claim a.size == b.size and every at in 0..a.size { a[at].score == b[at].score }

  if a.size > 0 and b.size > 0 { scores_line_up(a[..a.size - 1], b[..b.size - 1]) }
}

proof fn crossing_divides(curve: Curve, cutoff: Int) {
  require 0 <= cutoff <= score_count
  require cutoff == 0 or is_less(curve.heights[cutoff - 1], half)
  require cutoff == score_count or not is_less(curve.heights[cutoff], half)

  spec votes = curve.votes
  spec split = count_under(votes, cutoff)
  claim divides(votes, split, half)
  claim if 0 < cutoff < score_count {
    0 < split < votes.size
      and is_less(votes[split - 1].share, half)
      and not is_less(votes[split].share, half)
  }

  if split > 0 { line_passes(curve, split - 1, cutoff - 1) }

  if split < votes.size { line_passes(curve, split, cutoff) }

  isotonic.step_divides(curve.fitted, votes, split, half)
}

proof fn votes_are_verdicts(point: Point, verdicts: [Verdict], boundary: Boundary) {
  require is_tally(point, verdicts, boundary)
  claim if point.share.yes > 0 {
    any it in verdicts {
      it.sample.score == point.score and Int(it.level) > Int(boundary)
    }
  }

  claim if point.share.yes < point.share.total {
    any it in verdicts {
      it.sample.score == point.score and Int(it.level) <= Int(boundary)
    }
  }
}

// Raising a cutoff past a score overrules its votes in favor, and stops overruling the rest.
proof fn raising_a_cutoff(verdicts: [Verdict], boundary: Boundary, score: Int) {
  claim overruled(verdicts, boundary, score + 1) - overruled(verdicts, boundary, score)
    == 2 * verdicts.count(it => it.sample.score == score and Int(it.level) > Int(boundary))
      - verdicts.count(it => it.sample.score == score)

  if verdicts.size > 0 {
    raising_a_cutoff(verdicts[..verdicts.size - 1], boundary, score)
  }
}

proof fn overruled_is_a_surplus(
  votes: [Point],
  verdicts: [Verdict],
  boundary: Boundary,
  cutoff: Int,
) {
  require are_the_votes(votes, verdicts, boundary) and cutoff >= 0
  claim overruled(verdicts, boundary, cutoff)
    == overruled(verdicts, boundary, 0) + surplus(votes[..count_under(votes, cutoff)], half)
  decreases cutoff

  if cutoff > 0 {
    overruled_is_a_surplus(votes, verdicts, boundary, cutoff - 1)
    raising_a_cutoff(verdicts, boundary, cutoff - 1)
    at = count_under(votes, cutoff - 1)
    if at < votes.size and votes[at].score == cutoff - 1 {
      prove count_under(votes, cutoff) == at + 1
    } else {
      prove count_under(votes, cutoff) == at
      prove every verdict in verdicts { verdict.sample.score != cutoff - 1 }
    }
  }
}
