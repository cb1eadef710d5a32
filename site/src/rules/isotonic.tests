type Few = Int where 0 <= it <= 4

fn points_of(votes: [(Int, Int)]) -> List<Point> {
  List.filled_by(votes.size, score => Point {
    score,
    share: Share { yes: votes[score].0, total: votes[score].1 },
  })
}

fn fitted(points: [Point]) -> List<Share> { regress(points).map(point => point.share) }

test "a dip is pooled with as many earlier scores as it takes, by weight of votes" {
  points = points_of([(0, 2), (2, 3), (1, 1), (0, 4), (3, 3)])
  expect fitted(points).map(share => (share.yes, share.total))
    == [(0, 2), (3, 8), (3, 8), (3, 8), (3, 3)]
  expect fit([]).is_empty()
}

fn mean(points: [Point]) -> F64 {
  F64(points.sum(point => point.share.yes)) / F64(points.sum(point => point.share.total))
}

// The max-min formula is another way to the same regression, with no pooling in it.
fn by_formula(points: [Point], at: Int) -> F64 {
  var best = 0.0
  for from in 0..=at {
    var least = 1.0
    for to in at..points.size { least = min(least, mean(points[from..to + 1])) }
    best = max(best, least)
  }

  best
}

test "the fit agrees with the max-min formula" (ballots: List<(Few, Few)>) {
  var votes = ballots.filter(((yes, no)) => yes + no > 0).map(((yes, no)) => (Int(yes), yes + no))
  votes.truncate(31)
  points = points_of(votes)
  for at, share in fitted(points) {
    expect F64(share.yes) / F64(share.total) == by_formula(points, at)
  }
}
