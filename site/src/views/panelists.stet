// A table of what the cutoffs would be without each panelist.
import fields
import extra/data_table
import ../rules/influence { Influence }
import ../rules/levels { Boundary, Score }
import ../rules/report { Report }

// The table sorts by these fields.
data Row {
  seat: Size,
  name: Text,
  basic: Score?,
  proficient: Score?,
  advanced: Score?,
  moved: Int?,
  lean: Int,
}

Row is fields.Fields

fn row_for(report: Report, influence: Influence) -> Row {
  Row {
    seat: influence.seat,
    name: report.name(influence.seat),
    basic: influence.without.supported(:basic),
    proficient: influence.without.supported(:proficient),
    advanced: influence.without.supported(:advanced),
    moved: influence.students_moved,
    lean: Int(influence.higher) - influence.lower,
  }
}

pub view Panelists(report: Report) {
  live columns = [
    data_table.column("name", "Left out"),
    data_table.column("lean", "Verdicts vs. cutoffs"),
    data_table.column("basic", "Basic"),
    data_table.column("proficient", "Proficient"),
    data_table.column("advanced", "Advanced"),
    data_table.column("moved", "Students moved", numeric: true),
  ]
  live has_cutoffs = Boundary.all.any(boundary => report.proposal.supported(boundary) is not none)
  live rows = report.influences.map(influence => row_for(report, influence))
  live table = data_table.table(@rows, row => "{row.seat}", @columns)

  <section class="part panelists">
    <hgroup>
      <h2>"How much rests on one panelist"</h2>
      <p>
        "Each row fits the curves again without one panelist's verdicts, and counts the students who would change level."
      </p>
    </hgroup>
    <data_table.Table table={@table} label="Cutoffs without each panelist">
      view cell(row, field) {
        influence = report.influences[row.seat]
        member = report.panel.members[row.seat]
        if Boundary.from_name(field) is some(boundary) {
          <Shift
            from={report.proposal.supported(boundary)}
            to={influence.without.supported(boundary)}
          />
        } else if field == "name" {
          <strong>{row.name}</strong>
          if not member.is_person() { <small class="muted">" {member.reader.title}"</small> }
        } else if field == "lean" {
          <span style.white-space="normal">
            if @has_cutoffs { {describe_lean(influence)} } else { "Can't tell" }
          </span>
        } else {
          {row.moved?.with_commas() else "Can't tell"}
        }
      }
    </data_table.Table>
  </section>
}

view Shift(from: Score?, to: Score?) {
  match (from, to) {
    (_, none) => <em class="muted">"Unsupported"</em>
    (some(before), some(after)) if before != after => <span>
      <strong>"{after} "</strong>
      <span class="badge">
        if after > before { "+{after - before}" } else { "−{before - after}" }
      </span>
    </span>
    (_, some(after)) => <span class="muted">"{after}"</span>
  }
}

fn describe_lean(influence: Influence) -> Text {
  counts = [
    (influence.matching, "the same"),
    (influence.higher, "higher"),
    (influence.lower, "lower"),
  ]
  parts = counts.filter(((count, _)) => count > 0).map(((count, word)) => "{count} {word}")
  if parts.is_empty() { "None given" } else { parts.join(", ") }
}
