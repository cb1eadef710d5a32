// Verdicts for the other tests to work on.
import ./levels { Level, Score }
import ./verdicts { Sample, Verdict }

pub fn judged(calls: [(Score, Level)], seat: Size = 0) -> List<Verdict> {
  calls.map(((score, level)) => Verdict { seat, sample: Sample { score, version: 0 }, level })
}
