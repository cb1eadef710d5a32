// The reports of the finished rounds and pinpointings, one at a time, and what can be done next.
import browser
import icons { Icon }
import widgets/tabs
import ../rules/levels { Boundary, Cutoffs }
import ../rules/report { Report }
import ../rules/support { is_supported }
import ../study
import ./results { Results }

pub view Rounds(reports: [Report], adoptions: [Cutoffs?]) {
  var chosen: Size? = none
  live shown: Size = if @chosen is some(at) and at < reports.size { at } else { reports.size - 1 }
  live report = reports[@shown]
  live adopted = adoptions[@shown]
  live is_latest = @shown + 1 == reports.size

  task announce {
    Window.focus("headline")
    Window.scroll("html", 0, 0)
  }

  <div class="actions">
    <button
      class="ghost"
      on.click={Files.download(File([@report.verdicts_as_csv()], file_name(reports, @shown)))}
    >
      <Icon name={icons.download}/>"Verdicts"
    </button>
    <button class="ghost wide-only" on.click={Window.print()}>
      <Icon name={icons.printer}/>"Print"
    </button>
    <button class="ghost" on.click={study.start_over()}>"New panel"</button>
    <button class="primary" on.click={study.hold_another_round()}>"Next round"</button>
  </div>
  if reports.size == 1 {
    <Results report={@report} adopted={@adopted} is_latest={@is_latest} key={@report.seed}/>
  } else {
    numbers: List<Size> = List.filled_by(reports.size, at => at)
    <tabs.Tabs
      id="rounds"
      aria-label="Rounds"
      items={numbers}
      selected={@shown}
      on.select={@chosen = value}
    >
      view label(at) {
        "{title(reports, at)}: {summary(reports[at], adoptions[at])}"
      }
    </tabs.Tabs>
    <tabs.Panel id="rounds">
      <Results
        report={@report}
        adopted={@adopted}
        is_latest={@is_latest}
        key={(@report.seed, @shown)}
      />
    </tabs.Panel>
  }
}

// A pinpointing goes by the number of its round.
fn round_number(reports: [Report], at: Size) -> Size {
  reports[..at + 1].count(report => report.pinpoint() is none)
}

fn title(reports: [Report], at: Size) -> Text {
  round = "Round {round_number(reports, at)}"
  boundary = reports[at].pinpoint()?.boundary else return round
  again = if reports[at].times_pinpointed(boundary) > 1 { " again" } else { "" }
  "{round}, {boundary.level.title} pinpointed{again}"
}

fn file_name(reports: [Report], at: Size) -> Text {
  (round, number) = ("round-{round_number(reports, at)}", reports[at].pinpointings())
  if number == 0 { "{round}-verdicts.csv" } else { "{round}-pinpointing-{number}-verdicts.csv" }
}

fn summary(report: Report, adopted: Cutoffs?) -> Text {
  if adopted is some(decided) {
    numbers = Boundary.all.map(
      it => "{decided.at(it)}" + if is_supported(report, decided, it) { "" } else { "?" }
    )
    return "{numbers.join(" · ")} adopted"
  }

  Boundary.all
    .map(it => report.proposal.supported(it).map(cutoff => "{cutoff}") else "?")
    .join(" · ")
}
