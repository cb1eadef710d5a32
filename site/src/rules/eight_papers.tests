import ./examples { words }

fn scores(eight: EightPapers) -> List<Int> { eight.papers.map(paper => Int(paper.score)) }

test "the papers run from four under the cutoff to three over it, and slide to fit the scale" {
  (cutoff, lowest) = each((15, 11), (5, 1), (4, 0), (3, 0), (1, 0), (26, 22), (27, 23), (30, 23))
  expect scores(EightPapers(:basic, cutoff, 1, [])) == List.filled_by(8, at => lowest + at)
}

test "new papers are still found at the ends of the scale, after the most that a round can use" {
  (seed, cutoff) = (u32(each(0..3)), each(1, 30))
  var known = List<Sample>()
  for _ in 0..32 + 6 { known += EightPapers(:basic, cutoff, seed, known).papers }

  expect Set.of(known.map(sample => words(seed, sample))).size == 8 * 38
}
