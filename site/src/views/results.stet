// The screen of a finished round or pinpointing.
import widgets/tooltips
import ../rules/outcome { outcome_of }
import ../rules/report { Report }
import ../rules/standing { Standing }
import ../rules/verdicts { Sample }
import ./curves { Curves }
import ./findings { Findings, Headline }
import ./impact { Impact }
import ./panelists { Panelists }
import ./pinpointed { Pinpointed }
import ./unsealed { Unsealed }

pub view Results(standing: Standing, is_latest: Bool) {
  var opened: Sample? = none
  live report = standing.report

  <div class="results">
    <header>
      <p class="eyebrow">{provenance(@report)}</p>
      <Headline standing={standing}/>
    </header>
    <Findings standing={standing} is_latest={is_latest}/>
    if outcome_of(@report) is some(found) {
      <Pinpointed report={@report} found={found} on.open={@opened = value}/>
    }
    <Curves report={@report} on.open={@opened = value}/>
    <Impact standing={standing} is_latest={is_latest}/>
    <Panelists report={@report}/>
    <Unsealed report={@report} opened={edit @opened}/>
    <tooltips.Tooltips/>
  </div>
}

fn provenance(report: Report) -> Text {
  panelists = report.panel.members.size.with_noun("panelist", "panelists")
  verdicts = report.verdicts.size.with_noun("verdict", "verdicts")
  simulated = report.simulated_verdicts()
  "{panelists} · {verdicts}" + if simulated > 0 { ", {simulated} simulated" } else { "" }
}
