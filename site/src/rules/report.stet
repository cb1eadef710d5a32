// Everything that a finished round found.
import csv
import ./chance { Seed }
import ./influence { Influence, measure }
import ./panel { Panel }
import ./proposal { Proposal, propose }
import ./round { Revealed, Round }
import ./verdicts { Verdict }

pub data Report {
  panel: Panel,
  seed: Seed,
  verdicts: List<Verdict>,
  proposal: Proposal,
  influences: List<Influence>,
}

// The report has this round's verdicts, their proposal, and each seat's influence on that.
spec fn Report.is_on(self, round: Revealed) -> Bool {
  (@panel, @seed, @verdicts) == (round.panel, round.seed, round.verdicts)
    and @proposal == propose(round.verdicts)
    and @influences.size == round.panel.members.size
    and every seat, found in @influences { found == measure(round.verdicts, @proposal, seat) }
}

pub fn Report.new(round: Revealed) -> Report {
  claim result.is_on(round)

  whole = propose(round.verdicts)
  influences =
    List.filled_by(round.panel.members.size, seat => measure(round.verdicts, whole, seat))
  Report {
    panel: round.panel,
    seed: round.seed,
    verdicts: round.verdicts,
    proposal: whole,
    influences,
  }
}

// A report for each round so far. While the latest is open there are none, since even an earlier
// one's marked papers would give scores away.
pub fn reports_on(earlier: [Round], latest: Round) -> List<Report> {
  claim result.is_empty() == not latest.has_ended
  claim if latest.reveal() is some(shown) { result.last() == Report(shown) }

  // No finished round is left out, or reported under another's number.
  claim if latest.has_ended and earlier.all(round => round.has_ended) {
    result.size == earlier.size + 1 and every at, round in earlier {
      round.reveal() is some(shown) and result[at] == Report(shown)
    }
  }

  last = latest.reveal() else return []
  var reports = List<Report>()
  for done, round in earlier {
    invariant if earlier.all(it => it.has_ended) {
      reports.size == done and every at in 0..done {
        earlier[at].reveal() is some(shown) and reports[at] == Report(shown)
      }
    }

    if round.reveal() is some(found) { reports.push(Report(found)) }
  }

  reports.push(Report(last))
  reports
}

pub fn Report.name(self, seat: Size) -> Text { @panel.members[seat].name }

pub fn Report.simulated_verdicts(self) -> Size {
  @verdicts.count(verdict => @panel.members[verdict.seat].reader != :person)
}

// A row for each verdict, in the order that they were given, so that the fit can be checked
// elsewhere. A score and a version together name one paper.
pub fn Report.verdicts_as_csv(self) -> Text {
  var writer = csv.Writer.for_people(',', columns: [:words])
  writer.write_row(["Panelist", "Kind", "Score", "Version", "Verdict"])
  for verdict in @verdicts {
    (member, sample) = (@panel.members[verdict.seat], verdict.sample)
    writer.write_row([
      member.name,
      member.reader.title,
      "{sample.score}",
      "{sample.version + 1}",
      verdict.level.title,
    ])
  }

  "\u{feff}{writer.take_text()}"  // Excel needs this mark to read the names as UTF-8.
}
