// A report's verdicts, gathered by paper.
import ./levels { Level }
import ./verdicts { Sample, Verdict }

pub data JudgedPaper { sample: Sample, verdicts: List<Verdict> }

// The papers are in order of score. Those that were `dealt` are there even if nobody judged them.
pub fn gather(verdicts: [Verdict], dealt: [Sample] = []) -> List<JudgedPaper> {
  var by_sample = Map<Sample, List<Verdict>>()
  for sample in dealt { by_sample[sample] = [] }
  for verdict in verdicts { by_sample.get_or_insert(verdict.sample, []).push(verdict) }

  papers = by_sample.map((sample, cast) => JudgedPaper {
    sample,
    verdicts: cast.sorted_by(it => Int(it.level)),
  })

  papers.sorted_by(paper => (paper.sample.score, paper.sample.version))
}

// The number of verdicts that differ from the most common one.
fn JudgedPaper.dissent(self) -> Int {
  sizes = Level.all.map(level => @verdicts.count(verdict => verdict.level == level))
  @verdicts.size - (sizes.max() else 0)
}

pub fn most_disputed(papers: [JudgedPaper], count: Size) -> List<JudgedPaper> {
  var disputed = papers.filter(paper => paper.dissent() > 0)
  disputed.sort_by(paper => -paper.dissent())
  disputed.truncate(count)
  disputed
}
