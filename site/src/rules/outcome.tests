import ./examples { judged }
import ./levels { Level }

// A slow model that fits no curve: the lowest line that contradicts the fewest of the verdicts.
fn best_line(passes: [Bool]) -> Int {
  lines = List.filled_by(9, at => at)
  lines.min_by(at => passes[..at].count(it => it) + passes[at..].count(it => not it))
    else panic("there are nine lines")
}

test "an own cutoff is the lowest line that contradicts the fewest of the eight verdicts" {
  (boundary, cutoff, lowest) =
    each((Boundary.basic, 1, 0), (Boundary.proficient, 15, 11), (Boundary.advanced, 30, 23))
  eight = EightPapers(boundary, cutoff, 1, [])
  for pattern in 0..256 {
    passes = List.filled_by(8, at => (pattern >> at) % 2 == 1)
    calls: List<(Score, Level)> = List.filled_by(
      8,
      at => (lowest + at, Level.all[Int(boundary) + if passes[at] { 1 } else { 0 }]),
    )
    expected: OwnCutoff = match best_line(passes) {
      0 if lowest == 0 => :at(0)
      8 if lowest == 23 => :none_high_enough
      0 => :or_lower(lowest)
      8 => :over(lowest + 7)
      else => :at(lowest + best_line(passes))
    }

    expect own_cutoff(eight, judged(calls.reversed())) == expected
    expect own_cutoff(eight, judged(calls[1..])) is none
  }
}
