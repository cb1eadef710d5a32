// Chooses the paper that a panelist reads next.
import ../papers/paper { make_up, reads_the_same }
import ./chance { Seed, dice }
import ./curve { Curve }
import ./levels { Boundary, Score, score_count, top_score }
import ./eight_papers { EightPapers }
import ./verdicts { Sample, Verdict }

// Everyone's first papers come one from each of these ranges, in a shuffled order.
const opening_ranges: List<(Int, Int)> = [(0, 6), (7, 15), (16, 24), (25, 30)]

// A score that everyone agrees on keeps a few tickets, in case they agreed too soon.
const least_tickets = 2

pub fn next_sample(seed: Seed, verdicts: [Verdict], seat: Size) -> Sample {
  // Nobody reads the same paper twice.
  claim every verdict in verdicts {
    verdict.seat != seat or not reads_the_same(seed, verdict.sample, result)
  }

  own = verdicts.filter(verdict => verdict.seat == seat)
  seen = own.map(verdict => make_up(seed, verdict.sample).paper.answers)

  // This ends, since even a 0 or a 30 can be written in 64 ways, and nobody reads over 32 papers.
  var sample = Sample { score: next_score(seed, verdicts, seat), version: 0 }
  while seen.has(make_up(seed, sample).paper.answers) { sample.version += 1 }

  sample
}

// Each panelist goes through a pinpointing's papers in their own shuffled order.
pub fn next_of_eight(eight: EightPapers, seed: Seed, verdicts: [Verdict], seat: Size) -> Sample {
  claim eight.papers.has(result)
  claim every verdict in verdicts {
    verdict.seat != seat or not reads_the_same(eight.seed, verdict.sample, result)
  }

  own = verdicts.filter(verdict => verdict.seat == seat)
  seen = own.map(verdict => make_up(eight.seed, verdict.sample).paper.answers)
  var order = copy eight.papers, shuffler = dice(seed, :shuffling, seat)
  shuffler.shuffle(edit order)
  order.first_where(sample => not seen.has(make_up(eight.seed, sample).paper.answers))
    else panic("nobody is dealt a ninth paper")
}

fn next_score(seed: Seed, verdicts: [Verdict], seat: Size) -> Score {
  var rng = dice(seed, :dealing, verdicts.size)
  var ranges = copy opening_ranges, shuffler = dice(seed, :shuffling, seat)
  shuffler.shuffle(edit ranges)
  if ranges.get(verdicts.count(verdict => verdict.seat == seat)) is some((low, high)) {
    return rng.between(low, high)
  }

  held = tickets(verdicts)
  holder(held, rng.below(held.sum()))
}

// The next score is drawn by lottery, and holds more tickets the more it divides the panel.
fn tickets(verdicts: [Verdict]) -> List<Int> {
  curves = Boundary.all.map(boundary => Curve(verdicts, boundary))
  List.filled_by(score_count, score => least_tickets + curves.sum(it => division(it, score)))
}

// The size of the minority at a score, from 0 to 50 percent. Averaging with the neighbors makes
// both sides of a sharp step count as divided. A curve is taken to be 0 under the scale and 100
// over it, which sends papers to the end where a boundary that hasn't been found must be.
fn division(curve: Curve, score: Score) -> Int {
  under = if score == 0 { 0 } else { curve.at(score - 1).percent() }
  over = if score == top_score { 100 } else { curve.at(score + 1).percent() }
  in_favor = (under + curve.at(score).percent() + over) / 3
  min(in_favor, 100 - in_favor)
}

// Tickets are numbered in order, so each position wins for just as many numbers as it holds.
fn holder(held: [Int], ticket: Int) -> Size {
  require 0 <= ticket < held.sum()
  claim result < held.size and held[..result].sum() <= ticket < held[..result].sum() + held[result]

  var passed = 0
  for at, count in held {
    passed += count
    if ticket < passed { return at }
  }

  panic("every ticket has a holder")
}
