// Everything that a finished round found.
import ./chance { Seed }
import ./influence { Influence, measure }
import ./panel { Panel }
import ./proposal { Proposal, propose }
import ./round { Revealed }
import ./verdicts { Verdict }

pub data Report {
  panel: Panel,
  seed: Seed,
  verdicts: List<Verdict>,
  proposal: Proposal,
  influences: List<Influence>,
}

pub fn Report.new(round: Revealed) -> Report {
  whole = propose(round.verdicts)
  influences =
    List.filled_by(round.panel.members.size, seat => measure(round.verdicts, whole, seat))
  Report {
    panel: round.panel,
    seed: round.seed,
    verdicts: round.verdicts,
    proposal: whole,
    influences,
  }
}

pub fn Report.name(self, seat: Size) -> Text { @panel.members[seat].name }

pub fn Report.simulated_verdicts(self) -> Size {
  @verdicts.count(verdict => @panel.members[verdict.seat].reader != :person)
}
