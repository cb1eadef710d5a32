// The reports of the finished rounds and pinpointings, one at a time, and what can be done next.
import browser
import icons { Icon }
import widgets/tabs
import ../rules/levels { Boundary }
import ../rules/standing { Standing }
import ../rules/support { supports_cutoff }
import ../store
import ./results { Results }

pub view Rounds(standings: [Standing]) {
  var chosen: Size? = none
  live shown: Size = if @chosen is some(at) and at < standings.size {
    at
  } else {
    standings.size - 1
  }

  live standing = standings[@shown]
  live is_latest = @shown + 1 == standings.size

  task announce {
    Window.focus("headline")
    Window.scroll("html", 0, 0)
  }

  <div class="actions">
    <button class="ghost" on.click={download_verdicts(standings, @shown)}>
      <Icon name={icons.download}/>"Verdicts"
    </button>
    <button class="ghost wide-only" on.click={Window.print()}>
      <Icon name={icons.printer}/>"Print"
    </button>
    <button class="ghost" on.click={store.start_over()}>"New panel"</button>
    <button class="primary" on.click={store.begin_next_round()}>"Next round"</button>
  </div>
  if standings.size == 1 {
    <Results standing={@standing} is_latest={@is_latest} key={@standing.report.seed}/>
  } else {
    numbers: List<Size> = List.filled_by(standings.size, at => at)
    <tabs.Tabs
      id="rounds"
      class="report-tabs"
      aria-label="Rounds"
      items={numbers}
      selected={@shown}
      on.select={@chosen = value}
    >
      view label(at) { "{title(standings, at)}: {summary(standings[at])}" }
    </tabs.Tabs>
    <tabs.Panel id="rounds">
      <Results standing={@standing} is_latest={@is_latest} key={(@standing.report.seed, @shown)}/>
    </tabs.Panel>
  }
}

// A pinpointing goes by the number of its round.
fn round_number(standings: [Standing], at: Size) -> Size {
  standings[..at + 1].count(it => it.report.latest_eight() is none)
}

fn title(standings: [Standing], at: Size) -> Text {
  report = standings[at].report
  round = "Round {round_number(standings, at)}"
  boundary = report.latest_eight()?.boundary else return round
  again = if report.times_pinpointed(boundary) > 1 { " again" } else { "" }
  "{round}, {boundary.level.title} pinpointed{again}"
}

fn download_verdicts(standings: [Standing], at: Size) {
  report = standings[at].report
  part = if report.pinpointing_count() == 0 {
    ""
  } else {
    "-pinpointing-{report.pinpointing_count()}"
  }

  name = "round-{round_number(standings, at)}{part}-verdicts.csv"
  Files.download(File([report.verdicts_as_csv()], name))
}

fn summary(standing: Standing) -> Text {
  cutoffs = Boundary.all.map(boundary => label_cutoff(standing, boundary)).join(" · ")
  if standing.adopted is none { cutoffs } else { "{cutoffs} adopted" }
}

// A placeholder's number is left out, unless it has been adopted.
fn label_cutoff(standing: Standing, boundary: Boundary) -> Text {
  cutoffs = standing.cutoffs()
  if supports_cutoff(standing.report, cutoffs, boundary) { return "{cutoffs.at(boundary)}" }
  if standing.adopted is none { "?" } else { "{cutoffs.at(boundary)}?" }
}
