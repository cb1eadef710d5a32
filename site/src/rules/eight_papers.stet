// The eight papers that everyone reads when a boundary is pinpointed.
import json { Json }
import ../papers/paper { make_up, reads_the_same }
import ./chance { Seed }
import ./levels { Boundary, Score, score_count, top_score }
import ./verdicts { Sample }

pub const papers_in_all = 8
const papers_under = 4

// The seed is that of the round, so a score and a version name one paper throughout it.
pub type EightPapers {
  pub readonly boundary: Boundary,
  pub readonly seed: Seed,
  pub readonly papers: List<Sample>,
}
  claim @papers.size == papers_in_all
  claim every at, paper in @papers { paper.score == @papers[0].score + at }

pub EightPapers is Json

// `known` are the papers whose scores the panel has been shown.
pub fn EightPapers.new(
  boundary: Boundary,
  cutoff: Score,
  seed: Seed,
  known: [Sample],
) -> EightPapers {
  claim result.boundary == boundary and result.seed == seed
  claim result.is_around(cutoff) and result.avoids(known)

  lowest = (cutoff - papers_under).clamp(0, score_count - papers_in_all)
  seen = known.map(sample => make_up(seed, sample).paper.answers)
  var papers = List<Sample>()
  for score in lowest..lowest + papers_in_all {
    // This ends, since even a 0 or a 30 can be written in 64 ways. A round uses up at most 32 of a
    // score's, and each of its six pinpointings one more.
    var sample = Sample { score, version: 0 }
    while seen.has(make_up(seed, sample).paper.answers) { sample.version += 1 }

    papers.push(sample)
  }

  EightPapers { boundary, seed, papers }
}

// The scores run from four under the cutoff to three over it, unless the scale ends first.
pub spec fn EightPapers.is_around(self, cutoff: Int) -> Bool {
  (lowest, highest) = (@papers[0].score, @papers[7].score)
  if cutoff - 4 < 0 {
    lowest == 0
  } else if cutoff + 3 > top_score {
    highest == top_score
  } else {
    lowest == cutoff - 4 and highest == cutoff + 3
  }
}

pub spec fn EightPapers.avoids(self, known: [Sample]) -> Bool {
  every paper in @papers {
    every other in known { not reads_the_same(@seed, other, paper) }
  }
}
