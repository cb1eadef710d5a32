// Isotonic regression by pooling adjacent violators. It works in exact fractions, so that rounding
// never decides which side of one half a score is on.
import ./levels { Score }

part proofs/isotonic

// So many votes in favor, out of so many.
pub data Share { yes: Int, total: Int } where 0 <= yes <= total and total > 0

pub fn Share.is_less_than(self, other: Share) -> Bool {
  claim result == is_less(self, other)

  @yes * other.total < other.yes * @total
}

pub spec fn is_less(a: Share, b: Share) -> Bool { a.yes * b.total < b.yes * a.total }

pub fn Share.reaches_half(self) -> Bool {
  claim result == (2 * @yes >= @total)

  @yes >= @total - @yes
}

pub fn Share.percent(self) -> Int {
  claim 0 <= result <= 100
  claim result * @total <= 100 * @yes < (result + 1) * @total

  100 * @yes / @total
}

// The votes that were cast on the papers with one score.
pub data Point { score: Score, share: Share }

spec fn yes_in(points: [Point]) -> Int { points.sum(point => point.share.yes) }
spec fn total_in(points: [Point]) -> Int { points.sum(point => point.share.total) }

spec fn is_at_least(points: [Point], yes: Int, total: Int) -> Bool {
  yes_in(points) * total >= yes * total_in(points)
}

// Neighboring points that are all fitted by one share.
pub type Pool { pub readonly points: List<Point>, pub readonly share: Share }
  // That share is the one that their votes give together.
  claim @share.yes == yes_in(@points) and @share.total == total_in(@points)
  // Nothing is pooled needlessly: wherever the pool is split, its two parts don't rise.
  claim every split in 0..=@points.size { is_at_least(@points[..split], @share.yes, @share.total) }

fn merge(left: Pool, right: Pool) -> Pool {
  proved require not is_less(left.share, right.share)
  claim result.points == left.points + right.points

  points = left.points + copy right.points
  share = Share {
    yes: left.share.yes + right.share.yes,
    total: left.share.total + right.share.total,
  }

  prove every split in 0..=points.size { is_at_least(points[..split], share.yes, share.total) } by {
    merged_parts_never_rise(left, right, split)
  }

  Pool { points, share }
}

pub spec fn is_rising(pools: [Pool]) -> Bool {
  every at in 1..pools.size { is_less(pools[at - 1].share, pools[at].share) }
}

// Together with Pool's own claims, these are the textbook conditions for the rising curve that is
// nearest to the votes by least squares.
pub fn fit(points: [Point]) -> List<Pool> {
  claim result.flat_map(pool => pool.points) == points
  claim is_rising(result)

  var pools = List<Pool>()
  for at, point in points {
    var newest = Pool { points: [point], share: point.share }
    while pools.size > 0 and not pools[pools.size - 1].share.is_less_than(newest.share) {
      invariant is_rising(pools)
      invariant pools.flat_map(pool => pool.points) + newest.points == points[..at + 1]

      newest = merge(pools.remove(pools.size - 1), newest)
    }

    pools.push(newest)
  }

  pools
}

// How far these votes are over a share, in parts of that share's total. It's negative if they're
// under.
pub spec fn surplus(points: [Point], share: Share) -> Int {
  yes_in(points) * share.total - share.yes * total_in(points)
}

// Every run of points that ends at this split is at most the share, and every run that starts there
// is at least the share.
pub spec fn divides(points: [Point], split: Int, share: Share) -> Bool {
  0 <= split <= points.size and every other in 0..=points.size {
    surplus(points[..split], share) <= surplus(points[..other], share)
  }
}

// This defines the regression at one point with no mention of pools, as the max-min formula does.
pub spec fn is_fit(points: [Point], at: Int, share: Share) -> Bool {
  (any from in 0..=at { divides(points, from, share) })
    and any to in at + 1..=points.size { divides(points, to, share) }
}

pub spec fn is_regression(fitted: [Point], points: [Point]) -> Bool {
  fitted.size == points.size and every at in 0..points.size {
    fitted[at].score == points[at].score and is_fit(points, at, fitted[at].share)
  }
}

// Gives each point the share of its pool.
pub fn regress(points: [Point]) -> List<Point> {
  claim is_regression(result, points)

  pools = fit(points)
  var fitted = List<Point>()
  for index, pool in pools {
    invariant fitted.size == points_in(pools[..index]).size and fitted.size <= points.size
    invariant every at in 0..fitted.size {
      fitted[at].score == points[at].score and is_fit(points, at, fitted[at].share)
    }

    proof ends_of_a_pool_divide(pools, index)
    prove points == points_in(pools[..index]) + pool.points + points_in(pools[index + 1..])
    prove divides(points, fitted.size, pool.share)
    prove divides(points, fitted.size + pool.points.size, pool.share)
    prove every at in fitted.size..fitted.size + pool.points.size { is_fit(points, at, pool.share) }
    fitted += pool.points.map(point => Point { ..point, share: pool.share })
  }

  fitted
}
