test "each answer is one that earns its mark, and the marks add up" (
  seed: Seed,
  score: Score,
  version: u8,
) {
  marked = make_up(seed, Sample { score, version })
  expect marked.marks.sum(points => Int(points)) == score
  for at, question in Question.all {
    expect question.answers(marked.marks[at]).has(marked.paper.answers[at])
  }
}

test "papers with the same score differ" {
  papers = List.filled_by(10, version => make_up(7, Sample { score: 15, version }).paper)
  expect Set.of(papers.map(paper => paper.answers.map(answer => answer.words))).size == 10
}

test "a student's pencil and hand are no clue to their score" {
  sample = Sample { score: each(0..score_count), version: 0 }
  hands = List.filled_by(300, seed => Int(make_up(u32(seed), sample).paper.hand))
  for third in 0..3 {
    expect 65 <= hands.count(hand => hand % 3 == third) <= 135
    expect 65 <= hands.count(hand => (3 * hand) >> 32 == third) <= 135
  }
}
