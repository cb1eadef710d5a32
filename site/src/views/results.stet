// The screen of a finished round.
import widgets/tooltips
import ../rules/report { Report }
import ./curves { Curves }
import ./findings { Findings, Headline }
import ./impact { Impact }
import ./panelists { Panelists }

pub view Results(report: Report) {
  <div class="results">
    <header>
      <div>
        <p class="eyebrow">{provenance(report)}</p>
        <Headline proposal={report.proposal}/>
      </div>
    </header>
    <Findings report={report}/>
    <Curves report={report}/>
    <Impact proposal={report.proposal}/>
    <Panelists report={report}/>
    <tooltips.Tooltips/>
  </div>
}

fn provenance(report: Report) -> Text {
  panelists = report.panel.members.size.with_noun("panelist", "panelists")
  verdicts = report.verdicts.size.with_noun("verdict", "verdicts")
  simulated = report.simulated_verdicts()
  "{panelists} · {verdicts}" + if simulated > 0 { ", {simulated} simulated" } else { "" }
}
