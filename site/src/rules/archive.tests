import ./examples { judged }

test "the paper with the most dissent comes first, and one with none is left out" {
  verdicts = judged([(5, :basic), (9, :basic), (20, :basic)])
    + judged([(5, :basic), (9, :basic), (20, :proficient)], seat: 1)
    + judged([(5, :basic), (9, :below_basic), (20, :advanced)], seat: 2)
  expect most_disputed(gather(verdicts), 4).map(paper => Int(paper.sample.score)) == [20, 9]
}
