// The fitted curves, over a tile for every verdict that they were fitted to.
import widgets/tabs
import ../rules/curve { Curve }
import ../rules/levels { Boundary, Cutoffs, Level, score_count, top_score }
import ../rules/report { Report }
import ../rules/verdicts { Sample }
import ./axis { Axis, across }

const choices: List<Boundary?> = [none, :basic, :proficient, :advanced]

pub view Curves(report: Report, on.open: Sample) {
  var chosen: Boundary? = none
  var left_out: Size? = none

  <section class="part">
    <hgroup>
      <h2>"How the verdicts rise with the score"</h2>
      <p>
        "Each curve is the share of verdicts at that level or higher, fitted so that it never falls. "
        "A level begins at the first whole score where its curve reaches half."
      </p>
    </hgroup>
    <div class="controls">
      <tabs.Tabs
        id="curves"
        aria-label="Curves"
        items={choices}
        selected={@chosen}
        on.select={@chosen = value}
      >
        view label(choice) { {choice?.level.title else "All"} }
      </tabs.Tabs>
      <select aria-label="Leave out a panelist" value={edit @left_out}>
        <option value="">"The whole panel"</option>
        for seat, member in report.panel.members key seat {
          <option value="{seat}">"Compare without {member.name}"</option>
        }
      </select>
    </div>
    <tabs.Panel id="curves">
      <div class="chart">
        <Plot report={report} chosen={@chosen} left_out={@left_out}/>
        <Axis/>
        <Tiles report={report} on.open={on.open(value)}/>
      </div>
    </tabs.Panel>
    <p class="legend">
      <span>"Each tile is one verdict, and opens its paper."</span>
      for level in Level.all {
        <span class="swatch level-{level.name}">{level.title}</span>
      }
      if @chosen is not none { <span>"Rings are the shares before fitting."</span> }
      if @left_out is some(seat) { <span>"Dashed curves leave out {report.name(seat)}."</span> }
    </p>
  </section>
}

view Plot(report: Report, chosen: Boundary?, left_out: Size?) {
  <svg class="plot" role="img" aria-label="The fitted curves, from a score of 0 to {top_score}">
    for percent in [0, 50, 100] {
      <line class="rule" x1="0" x2="100%" y1="{100 - percent}%" y2="{100 - percent}%"/>
      <text class="tick" x="-6" y="{100 - percent}%">"{percent}%"</text>
    }
    for boundary in Boundary.all {
      if chosen is some(only) and only != boundary { continue }
      fitted = Curve(report.verdicts, boundary)
      <g class="level-{boundary.name}">
        <svg viewBox="-0.5 0 {score_count} 100" preserveAspectRatio="none">
          <Line fitted={fitted} class="whole"/>
          if left_out is some(seat) {
            others = report.verdicts.filter(verdict => verdict.seat != seat)
            <Line fitted={Curve(others, boundary)} class="without"/>
          }
        </svg>
        if chosen is not none { <Rings fitted={fitted}/> }
        if report.proposal.supported(boundary) is some(cutoff) {
          <Flag
            boundary={boundary}
            cutoffs={report.proposal.cutoffs}
            percent={fitted.at(cutoff).percent()}
          />
        }
      </g>
    }
  </svg>
}

// When cutoffs are close, the flags drop their names and the middle one is raised.
view Flag(boundary: Boundary, cutoffs: Cutoffs, percent: Int) {
  live x = across(cutoffs.at(boundary))
  live is_crowded =
    min(cutoffs.proficient - cutoffs.basic, cutoffs.advanced - cutoffs.proficient) < 4
  live top = if @is_crowded and boundary == :proficient { -26 } else { -8 }

  <line class="drop" x1="{@x}%" x2="{@x}%" y1={@top} y2="100%"/>
  <circle class="pin" cx="{@x}%" cy="{100 - percent}%" r="6"/>
  <text class="flag" x="{@x}%" y={@top - 6}>
    if not @is_crowded { <tspan class="wide-only">"{boundary.level.title} "</tspan> }
    "{cutoffs.at(boundary)}"
  </text>
}

view Line(fitted: Curve, ...polyline) {<polyline points={outline(fitted)} .../>}

// A curve is drawn only from the lowest judged score to the highest.
fn outline(fitted: Curve) -> Text {
  (some(first), some(last)) = (fitted.votes.first(), fitted.votes.last()) else return ""
  var points = List<Text>()
  for score in first.score..=last.score {
    points.push("{score},{100 - fitted.at(score).percent()}")
  }

  points.join(" ")
}

// A ring's area grows with its number of verdicts.
view Rings(fitted: Curve) {
  for point in fitted.votes key point.score {
    <circle
      class="ring"
      cx="{across(point.score)}%"
      cy="{100 - point.share.percent()}%"
      r={4.0 * F64(point.share.total).sqrt()}
    />
  }
}

// The Tab key skips the tiles, since there can be hundreds, and the viewer reaches every paper.
view Tiles(report: Report, on.open: Sample) {
  <div class="by-score">
    for score in 0..=top_score {
      cast = report.verdicts.filter(verdict => verdict.sample.score == score)
      <div class="tiles" data-score={score}>
        for at, verdict in cast.sorted_by(verdict => Int(verdict.level)) key at {
          said = "{report.name(verdict.seat)} said {verdict.level.title}"
          <button
            class="plain tile level-{verdict.level.name}"
            tabindex="-1"
            aria-label="{said} at {score}"
            data-tip={said}
            on.click={on.open(verdict.sample)}
          ></button>
        }
      </div>
    }
  </div>
}
