test "each answer is one that earns its mark, and the marks add up" (
  seed: Seed,
  score: Score,
  version: u8,
) {
  marked = make_up(seed, Sample { score, version })
  expect marked.marks.sum(points => Int(points)) == score
  for at, question in Question.all {
    expect question.answers(marked.marks[at]).has(marked.paper.answers[at])
  }
}

test "papers with the same score differ" {
  papers = List.filled_by(10, version => make_up(7, Sample { score: 15, version }).paper)
  expect Set.of(papers.map(paper => paper.answers.map(answer => answer.words))).size == 10
}
