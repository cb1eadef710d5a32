// Verdicts, panels and rounds for the other tests to work on.
import ../papers/paper { make_up }
import ./chance { Seed }
import ./levels { Level, Score }
import ./panel { Length, Panel, Panelist, Reader }
import ./sitting { Sitting }
import ./verdicts { Sample, Verdict }

pub fn judged(calls: [(Score, Level)], seat: Size = 0) -> List<Verdict> {
  calls.map(((score, level)) => Verdict { seat, sample: Sample { score, version: 0 }, level })
}

pub fn panel_of(readers: [Reader], length: Length = :short) -> Panel {
  Panel {
    members: List.filled_by(readers.size, at => Panelist { name: "P{at}", reader: readers[at] }),
    length,
  }
}

pub fn round_of(readers: [Reader], seed: Seed = 1, length: Length = :short) -> Sitting {
  Sitting.begin(panel_of(readers, length: length), seed) else panic("the panel is valid")
}

pub fn words(seed: Seed, sample: Sample) -> List<Text> {
  make_up(seed, sample).paper.answers.map(answer => answer.words)
}
