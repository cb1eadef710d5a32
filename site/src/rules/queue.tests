import ./examples { judged }
import ./levels { Cutoffs }
import ./panel { Length }

// Two panelists judge every score. They differ only on whether 14 to 19 are Proficient.
fn disputed() -> List<Verdict> {
  var verdicts = List<Verdict>()
  for seat, standard in [Cutoffs(6, 14, 26), Cutoffs(6, 20, 26)] {
    for score in 0..=top_score {
      verdicts += judged([(score, standard.level_of(score))], seat: seat)
    }
  }

  verdicts
}

test "tickets go to the disputed scores, and to both sides of a sharp step" {
  held = tickets(disputed())
  expect held[12..22] == [2, 18, 35, 52, 52, 52, 52, 36, 19, 2]
  expect held[4..8] == [2, 35, 36, 2]
}

test "over many seeds, a disputed score is dealt far more often, and none is left out" {
  verdicts = disputed()
  var dealt = List.filled(score_count, 0)
  for seed in 0..2000 { dealt[next_sample(u32(seed), verdicts, 0).score] += 1 }
  expect dealt[15..19].sum() > 10 * dealt[8..12].sum()
  expect dealt.all(count => count > 0)
}

test "a boundary that hasn't been found draws papers to its end of the scale" {
  held = tickets(judged([(10, :basic), (20, :proficient)]))
  expect [held[0], held[1], held[29], held[30]] == [36, 2, 2, 35]
}

fn opening(seed: Seed) -> List<Score> {
  var verdicts = List<Verdict>()
  for _ in 0..4 {
    verdicts += judged([(next_sample(seed, verdicts, 0).score, :basic)])
  }

  verdicts.map(verdict => verdict.sample.score)
}

test "a panelist's first four papers span the scale" (seed: Seed) {
  [a, b, c, d] = opening(seed).sorted() else panic("there are four")
  expect a <= 6 < b <= 15 < c <= 24 < d
}

test "a paper's place among the first four says nothing about its score" {
  var places = [0; 4]
  for seed in 0..400 {
    places[opening(u32(seed)).find_where(score => score >= 25) else panic("one is high")] += 1
  }

  expect places.all(count => 70 <= count <= 130)
}

test "every score has enough different papers for the longest round, so dealing ends" {
  score = each(0..=top_score)
  papers = List.filled_by(100, version => make_up(1, Sample { score, version }).paper.answers)
  different = Set.of(papers.map(answers => answers.map(answer => answer.words))).size
  expect Length.all.all(length => length.papers_each < different)
}
