// The part of a report that's about the pinpointing which led to it.
import fields
import extra/data_table
import ../rules/levels { Score }
import ../rules/outcome { Outcome, OwnCutoff }
import ../rules/report { Report }
import ../rules/verdicts { Sample }

pub view Pinpointed(report: Report, found: Outcome, on.open: Sample) {
  <section class="part pinpointed">
    <hgroup>
      <h2>"Pinpointing {found.boundary.level.title}"</h2>
      <p>{describe_move(found)}</p>
    </hgroup>
    <Verdicts report={report} found={found} on.open={on.open(value)}/>
    <OwnCutoffs report={report} found={found}/>
  </section>
}

fn describe_move(found: Outcome) -> Text {
  before = found.before.map(score => "stood at {score}") else "was Unsupported"
  now = found.now.map(score => "now stands at {score}") else "is now Unsupported"
  move = "{found.boundary.level.title} {before} before, and {now}"
  match found.changing_sides {
    none => "{move}."
    some(0) => "{move}, so no student changes sides."
    some(count) => "{move}, so {count.with_commas()} students change sides."
  }
}

data Row { score: Score, version: Size }

Row is fields.Fields

// There's a row for each paper, so that on a phone each is a card with its own button.
view Verdicts(report: Report, found: Outcome, on.open: Sample) {
  live columns = [data_table.column("score", "Paper", sortable: false, has_data: false)]
    + List.filled_by(
      report.panel.members.size,
      seat => data_table.column("{seat}", report.name(seat), has_data: false),
    )
  live rows = found.papers.map(paper => Row { score: paper.score, version: paper.version })
  live table = data_table.table(@rows, row => "{row.score}", @columns)

  <data_table.Table table={@table} label="Verdicts on the eight papers">
    view cell(row, field) {
      paper = Sample { score: row.score, version: row.version }
      if field == "score" {
        <button
          class="link"
          aria-label="Open the paper that scored {row.score}"
          on.click={on.open(paper)}
        >
          "Scored {row.score}"
        </button>
      } else if found.verdicts.first_where(it => it.sample == paper and it.seat == field.to_int())
          is some(verdict) {
        <span class="swatch level-{verdict.level.name}">{verdict.level.title}</span>
      } else {
        <em class="muted">"Not judged"</em>
      }
    }
  </data_table.Table>
}

view OwnCutoffs(report: Report, found: Outcome) {
  live unfinished = List
    .filled_by(found.own_cutoffs.size, seat => seat)
    .filter(seat => found.own_cutoffs[seat] is none)
    .map(seat => report.name(seat))

  <div class="own">
    <h3>"Each panelist's own cutoff, from just these eight papers"</h3>
    if found.own_cutoffs.any(own => own is not none) {
      <dl>
        for seat, own in found.own_cutoffs key seat {
          cutoff = own else continue
          <div><dt>{report.name(seat)}</dt><dd>{describe_own(cutoff)}</dd></div>
        }
      </dl>
    }
    if not @unfinished.is_empty() {
      <p>
        "{@unfinished.join(" and ")} didn't judge all eight papers, and so "
        "{if @unfinished.size == 1 { "has" } else { "have" }} no cutoff of their own."
      </p>
    }
  </div>
}

fn describe_own(cutoff: OwnCutoff) -> Text {
  match cutoff {
    :or_lower(score) => "{score} or lower"
    :at(score) => "{score}"
    :over(score) => "over {score}"
    :none_high_enough => "no score is high enough"
  }
}
