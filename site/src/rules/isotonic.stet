// Isotonic regression by pooling adjacent violators. It works in exact fractions, so that rounding
// never decides which side of one half a score is on.
import ./levels { Score }

// So many votes in favor, out of so many.
pub data Share { yes: Int, total: Int } where 0 <= yes <= total and total > 0

pub fn Share.is_less_than(self, other: Share) -> Bool {
  claim result == is_less(self, other)

  @yes * other.total < other.yes * @total
}

pub spec fn is_less(a: Share, b: Share) -> Bool { a.yes * b.total < b.yes * a.total }

pub fn Share.reaches_half(self) -> Bool { @yes >= @total - @yes }

pub fn Share.percent(self) -> Int {
  claim 0 <= result <= 100

  100 * @yes / @total
}

// The votes that were cast on the papers with one score.
pub data Point { score: Score, share: Share }

spec fn yes_in(points: [Point]) -> Int { points.sum(point => point.share.yes) }
spec fn total_in(points: [Point]) -> Int { points.sum(point => point.share.total) }

spec fn is_at_least(points: [Point], yes: Int, total: Int) -> Bool {
  yes_in(points) * total >= yes * total_in(points)
}

// Neighboring points that are all fitted by one share.
pub type Pool { pub readonly points: List<Point>, pub readonly share: Share }
  // That share is the one that their votes give together.
  claim @share.yes == yes_in(@points) and @share.total == total_in(@points)
  // Nothing is pooled needlessly: wherever the pool is split, its two parts don't rise.
  claim every split in 0..=@points.size { is_at_least(@points[..split], @share.yes, @share.total) }

fn merge(left: Pool, right: Pool) -> Pool {
  proved require not is_less(left.share, right.share)
  claim result.points == left.points + right.points

  points = left.points + copy right.points
  share = Share {
    yes: left.share.yes + right.share.yes,
    total: left.share.total + right.share.total,
  }

  prove every split in 0..=points.size { is_at_least(points[..split], share.yes, share.total) } by {
    merged_parts_never_rise(left, right, split)
  }

  Pool { points, share }
}

pub spec fn is_rising(pools: [Pool]) -> Bool {
  every at in 1..pools.size { is_less(pools[at - 1].share, pools[at].share) }
}

// Together with Pool's own claims, these are the textbook conditions for the rising curve that is
// nearest to the votes by least squares.
pub fn fit(points: [Point]) -> List<Pool> {
  claim result.flat_map(pool => pool.points) == points
  claim is_rising(result)

  var pools = List<Pool>()
  for at, point in points {
    var newest = Pool { points: [point], share: point.share }
    while pools.size > 0 and not pools[pools.size - 1].share.is_less_than(newest.share) {
      invariant is_rising(pools)
      invariant pools.flat_map(pool => pool.points) + newest.points == points[..at + 1]

      newest = merge(pools.remove(pools.size - 1), newest)
    }

    pools.push(newest)
  }

  pools
}

proof fn merged_parts_never_rise(left: Pool, right: Pool, split: Int) {
  require not is_less(left.share, right.share)
  require 0 <= split <= left.points.size + right.points.size

  spec yes = left.share.yes + right.share.yes
  spec total = left.share.total + right.share.total
  claim is_at_least((left.points + right.points)[..split], yes, total)

  if split <= left.points.size {
    // The part before the split is at least the left pool, which is at least the whole.
    part = left.points[..split]
    fractions_chain(yes_in(part), total_in(part), left.share.yes, left.share.total, yes, total)
  } else {
    // The part after the split is at most the right pool, which is at most the whole.
    part = right.points[..split - left.points.size]
    rest_yes = right.share.yes - yes_in(part)
    rest_total = right.share.total - total_in(part)
    fractions_chain(yes, total, right.share.yes, right.share.total, rest_yes, rest_total)
  }
}

// If a/b ≥ c/d and c/d ≥ e/f, then a/b ≥ e/f.
proof fn fractions_chain(a: Int, b: Int, c: Int, d: Int, e: Int, f: Int) {
  require b >= 0 and d > 0 and f >= 0
  require a * d >= c * b and c * f >= e * d
  claim a * f >= e * b
}
