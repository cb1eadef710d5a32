part of isotonic

proof fn merged_parts_never_rise(left: Pool, right: Pool, split: Int) {
  require not is_less(left.share, right.share)
  require 0 <= split <= left.points.size + right.points.size

  spec yes = left.share.yes + right.share.yes
  spec total = left.share.total + right.share.total
  claim is_at_least((left.points + right.points)[..split], yes, total)

  if split <= left.points.size {
    // The part before the split is at least the left pool, which is at least the whole.
    part = left.points[..split]
    fractions_chain(yes_in(part), total_in(part), left.share.yes, left.share.total, yes, total)
  } else {
    // The part after the split is at most the right pool, which is at most the whole.
    part = right.points[..split - left.points.size]
    rest_yes = right.share.yes - yes_in(part)
    rest_total = right.share.total - total_in(part)
    fractions_chain(yes, total, right.share.yes, right.share.total, rest_yes, rest_total)
  }
}

// If a/b ≥ c/d and c/d ≥ e/f, then a/b ≥ e/f.
proof fn fractions_chain(a: Int, b: Int, c: Int, d: Int, e: Int, f: Int) {
  require b >= 0 and d > 0 and f >= 0
  require a * d >= c * b and c * f >= e * d
  claim a * f >= e * b
}

spec fn points_in(pools: [Pool]) -> [Point] { pools.flat_map(pool => pool.points) }

proof fn surplus_adds(a: [Point], b: [Point], share: Share) {
  claim surplus(a + b, share) == surplus(a, share) + surplus(b, share)
}

proof fn later_pools_are_no_lower(pools: [Pool], earlier: Int, later: Int) {
  require is_rising(pools) and 0 <= earlier <= later < pools.size
  claim not is_less(pools[later].share, pools[earlier].share)
  decreases later

  if earlier < later { later_pools_are_no_lower(pools, earlier, later - 1) }
}

// If each of these pools is at least a share, so is every run of points from their start.
proof fn starts_are_at_least(pools: [Pool], share: Share, split: Int) {
  require every pool in pools { not is_less(pool.share, share) }
  require 0 <= split <= points_in(pools).size
  claim surplus(points_in(pools)[..split], share) >= 0

  if pools.size > 0 {
    (rest, last) = (pools[..pools.size - 1], pools[pools.size - 1])
    before = points_in(rest)
    starts_are_at_least(rest, share, min(split, before.size))
    if split > before.size {
      part = last.points[..split - before.size]
      surplus_adds(before, part, share)
    }
  }
}

// If each of these pools is at most a share, so is every run of points up to their end.
proof fn ends_are_at_most(pools: [Pool], share: Share, split: Int) {
  require every pool in pools { not is_less(share, pool.share) }
  require 0 <= split <= points_in(pools).size
  claim surplus(points_in(pools), share) <= surplus(points_in(pools)[..split], share)

  if pools.size > 0 {
    (rest, last) = (pools[..pools.size - 1], pools[pools.size - 1])
    before = points_in(rest)
    prove points_in(pools) == before + last.points
    ends_are_at_most(rest, share, min(split, before.size))
    surplus_adds(before, last.points, share)
    if split > before.size {
      part = last.points[..split - before.size]
      (yes, total) = (last.share.yes, last.share.total)
      fractions_chain(
        share.yes,
        share.total,
        yes,
        total,
        yes - yes_in(part),
        total - total_in(part),
      )
      surplus_adds(before, part, share)
    }
  }
}

proof fn gap_divides(low: [Pool], high: [Pool], share: Share) {
  require every pool in low { not is_less(share, pool.share) }
  require every pool in high { not is_less(pool.share, share) }
  claim divides(points_in(low) + points_in(high), points_in(low).size, share)

  (before, after) = (points_in(low), points_in(high))
  prove every other in 0..=before.size + after.size {
    surplus(before, share) <= surplus((before + after)[..other], share)
  } by {
    if other <= before.size {
      ends_are_at_most(low, share, other)
    } else {
      starts_are_at_least(high, share, other - before.size)
      surplus_adds(before, after[..other - before.size], share)
    }
  }
}

proof fn ends_of_a_pool_divide(pools: [Pool], index: Int) {
  require is_rising(pools) and 0 <= index < pools.size

  spec start = points_in(pools[..index]).size
  spec share = pools[index].share
  claim divides(points_in(pools), start, share)
  claim divides(points_in(pools), start + pools[index].points.size, share)

  // The pools before this one are no higher, and those after it are no lower.
  prove every at in 0..=index { not is_less(share, pools[at].share) } by {
    later_pools_are_no_lower(pools, at, index)
  }

  prove every at in index..pools.size { not is_less(pools[at].share, share) } by {
    later_pools_are_no_lower(pools, index, at)
  }

  gap_divides(pools[..index], pools[index..], share)
  gap_divides(pools[..index + 1], pools[index + 1..], share)
}

// These are votes on the same papers, and the first list never has more of them in favor.
pub spec fn has_no_more_yes(few: [Point], many: [Point]) -> Bool {
  few.size == many.size and every at in 0..few.size {
    few[at].score == many[at].score
      and few[at].share.total == many[at].share.total
      and few[at].share.yes <= many[at].share.yes
  }
}

proof fn runs_compare(few: [Point], many: [Point]) {
  require has_no_more_yes(few, many)
  claim yes_in(few) <= yes_in(many)
    and total_in(few) == total_in(many)
    and total_in(few) >= few.size

  if few.size > 0 { runs_compare(few[..few.size - 1], many[..many.size - 1]) }
}

// The run between the two splits is at least the first share, and at most the second.
proof fn dividers_are_in_order(
  few: [Point],
  from: Int,
  low: Share,
  many: [Point],
  to: Int,
  high: Share,
) {
  require has_no_more_yes(few, many) and from < to
  require divides(few, from, low) and divides(many, to, high)
  claim not is_less(high, low)

  run = few[from..to]
  runs_compare(run, many[from..to])
  surplus_adds(few[..from], run, low)
  surplus_adds(many[..from], many[from..to], high)
  prove surplus(run, low) >= 0 and surplus(many[from..to], high) <= 0
  fractions_chain(high.yes, high.total, yes_in(run), total_in(run), low.yes, low.total)
}

// Neither a later point nor more votes in favor can lower the fit.
pub proof fn fits_are_in_order(
  few: [Point],
  earlier: Int,
  low: Share,
  many: [Point],
  later: Int,
  high: Share,
) {
  require has_no_more_yes(few, many) and earlier <= later
  require is_fit(few, earlier, low) and is_fit(many, later, high)
  claim not is_less(high, low)

  prove every from in 0..=earlier {
    every to in later + 1..=many.size {
      if divides(few, from, low) and divides(many, to, high) { not is_less(high, low) }
    }
  } by {
    dividers_are_in_order(few, from, low, many, to, high)
  }
}

// A split that has fits under a share on its left, and none on its right, divides at that share.
pub proof fn step_divides(fitted: [Point], points: [Point], split: Int, share: Share) {
  require is_regression(fitted, points) and 0 <= split <= points.size
  require split == 0 or is_less(fitted[split - 1].share, share)
  require split == points.size or not is_less(fitted[split].share, share)
  claim divides(points, split, share)
  claim split == 0 or is_less(points[split - 1].share, share)
  claim split == points.size or not is_less(points[split].share, share)

  if 0 < split < points.size {
    (low, high) = (fitted[split - 1].share, fitted[split].share)
    rise_is_a_divider(points, split, low, high)
  }

  // Every run that ends at the split is under the share, and none that starts there is.
  prove every other in 0..=points.size {
    surplus(points[..split], share) <= surplus(points[..other], share)
  } by {
    if other < split {
      run_before_is_under(points, other, split, fitted[split - 1].share, share)
    }

    if other > split {
      run_after_is_at_least(points, split, other, fitted[split].share, share)
    }
  }

  if split > 0 {
    run_before_is_under(points, split - 1, split, fitted[split - 1].share, share)
  }

  if split < points.size {
    run_after_is_at_least(points, split, split + 1, fitted[split].share, share)
  }
}

proof fn rise_is_a_divider(points: [Point], split: Int, low: Share, high: Share) {
  require is_fit(points, split - 1, low) and is_fit(points, split, high) and is_less(low, high)
  claim divides(points, split, low) and divides(points, split, high)

  prove every from in 0..=split {
    every to in split..=points.size {
      if divides(points, from, high) and divides(points, to, low) { from == to }
    }
  } by {
    if from < to { dividers_are_in_order(points, from, high, points, to, low) }
  }
}

proof fn run_before_is_under(points: [Point], from: Int, split: Int, low: Share, share: Share) {
  require 0 <= from < split and divides(points, split, low) and is_less(low, share)
  claim surplus(points[..split], share) < surplus(points[..from], share)

  run = points[from..split]
  surplus_adds(points[..from], run, low)
  if surplus(run, share) >= 0 {
    fractions_chain(low.yes, low.total, yes_in(run), total_in(run), share.yes, share.total)
  }
}

proof fn run_after_is_at_least(points: [Point], split: Int, to: Int, high: Share, share: Share) {
  require split < to <= points.size and divides(points, split, high) and not is_less(high, share)
  claim surplus(points[..split], share) <= surplus(points[..to], share)

  run = points[split..to]
  surplus_adds(points[..split], run, high)
  fractions_chain(yes_in(run), total_in(run), high.yes, high.total, share.yes, share.total)
}
