// The finished rounds' reports, one at a time, and what can be done next.
import browser
import icons { Icon }
import widgets/tabs
import ../rules/levels { Boundary }
import ../rules/report { Report }
import ../study
import ./results { Results }

pub view Rounds(reports: [Report]) {
  var chosen: Size? = none
  live shown: Size = if @chosen is some(at) and at < reports.size { at } else { reports.size - 1 }
  live report = reports[@shown]

  task announce {
    Window.focus("headline")
    Window.scroll("html", 0, 0)
  }

  <div class="actions">
    <button
      class="ghost"
      on.click={Files.download(
        File([@report.verdicts_as_csv()], "round-{@shown + 1}-verdicts.csv")
      )}
    >
      <Icon name={icons.download}/>"Verdicts"
    </button>
    <button class="ghost wide-only" on.click={Window.print()}>
      <Icon name={icons.printer}/>"Print"
    </button>
    <button class="ghost" on.click={study.start_over()}>"New panel"</button>
    <button class="primary" on.click={study.hold_another_round()}>"Next round"</button>
  </div>
  if reports.size == 1 {
    <Results report={@report} key={@report.seed}/>
  } else {
    numbers: List<Size> = List.filled_by(reports.size, at => at)
    <tabs.Tabs
      id="rounds"
      aria-label="Rounds"
      items={numbers}
      selected={@shown}
      on.select={@chosen = value}
    >
      view label(at) { "Round {at + 1}: {summary(reports[at])}" }
    </tabs.Tabs>
    <tabs.Panel id="rounds"><Results report={@report} key={@report.seed}/></tabs.Panel>
  }
}

fn summary(report: Report) -> Text {
  Boundary.all
    .map(it => report.proposal.supported(it).map(cutoff => "{cutoff}") else "?")
    .join(" · ")
}
