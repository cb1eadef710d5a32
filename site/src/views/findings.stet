// The top of the report: where passing begins, and a card for each boundary.
import ../rules/influence { dependence }
import ../rules/levels { Boundary, Cutoffs, Score, top_score }
import ../rules/proposal { Side, near_points }
import ../rules/report { Report }
import ../rules/standing { Standing }
import ../rules/students
import ../rules/support { supports_cutoff, why_unsupported }
import ../store

// What the headline says. `cutoffs` is none if it can't say where passing begins.
data Lead { label: Text? = none, cutoffs: Cutoffs?, warning: Text? = none, note: Text? }

fn proposed_lead(report: Report) -> Lead {
  has_passing_score = report.proposal.supported(:proficient) is not none
  Lead {
    cutoffs: if has_passing_score { report.proposal.cutoffs } else { none },
    note: explain_proposed(report, :proficient),
  }
}

fn adopted_lead(report: Report, adopted: Cutoffs) -> Lead {
  proposal = describe_proposal(report, :proficient, adopted)
  Lead {
    label: "Adopted",
    cutoffs: adopted,
    warning: explain_adopted(report, :proficient, adopted),
    note: explain_proposed(report, :proficient).map(text => "{proposal}. {text}"),
  }
}

// One view draws both kinds, so that the heading keeps the focus if another browser tab adopts.
pub view Headline(standing: Standing) {
  live lead = match standing.adopted {
    none => proposed_lead(standing.report)
    some(adopted) => adopted_lead(standing.report, adopted)
  }

  if @lead.label is some(text) { <p class="adopted"><span class="badge">{text}</span></p> }
  if @lead.cutoffs is some(cutoffs) {
    passing = students.passing(cutoffs)
    <h1 id="headline" tabindex="-1">
      "Passing begins at " <em>"{cutoffs.proficient}"</em> " out of {top_score}."
    </h1>
    <p class="lede">
      "{passing.with_commas()} of {students.total.with_commas()} students "
      "({students.percent(passing)}) would be Proficient or Advanced."
    </p>
  } else {
    <h1 id="headline" tabindex="-1">"This round can't say where passing begins."</h1>
  }
  if @lead.warning is some(text) { <p class="lede"><strong>{text}</strong></p> }
  if @lead.note is some(text) { <p class="lede">{text}</p> }
}

pub view Findings(standing: Standing, is_latest: Bool) {
  <div class="findings">
    for boundary in Boundary.all {
      <FindingCard standing={standing} boundary={boundary} is_latest={is_latest}/>
    }
  </div>
}

view FindingCard(standing: Standing, boundary: Boundary, is_latest: Bool) {
  live has_support = supports_cutoff(standing.report, standing.cutoffs(), boundary)

  <section class="finding level-{boundary.name}" class.unsupported={not @has_support}>
    <div class="facts">
      <h2>{boundary.level.title}</h2>
      if standing.adopted is some(adopted) {
        <AdoptedCutoff report={standing.report} boundary={boundary} adopted={adopted}/>
      } else {
        <ProposedCutoff report={standing.report} boundary={boundary}/>
      }
      <Evidence report={standing.report} boundary={boundary}/>
    </div>
    if is_latest { <Offer report={standing.report} boundary={boundary}/> }
  </section>
}

view ProposedCutoff(report: Report, boundary: Boundary) {
  if report.proposal.supported(boundary) is some(cutoff) {
    <p class="cutoff">"{cutoff}"</p>
  } else {
    <p class="cutoff missing">"Unsupported"</p>
  }
}

// This ends in a heading for the rest of the card, which is about the proposal.
view AdoptedCutoff(report: Report, boundary: Boundary, adopted: Cutoffs) {
  <p class="cutoff">"{adopted.at(boundary)}"</p>
  if explain_adopted(report, boundary, adopted) is some(text) {
    <p class="why-unsupported">{text}</p>
  }
  <h3>{describe_proposal(report, boundary, adopted)}</h3>
}

// What a card says of the proposal, whether or not anything is adopted.
view Evidence(report: Report, boundary: Boundary) {
  if report.proposal.supported(boundary) is some(cutoff) {
    under = report.verdicts.count(verdict => verdict.sample.score < cutoff)
    <p>
      "{under.with_noun("verdict", "verdicts")} on lower scores, {report.verdicts.size - under} from here up."
    </p>
    <p>{describe_dependence(report, boundary, cutoff)}</p>
    if explain_proposed(report, boundary) is some(text) { <p>{text}</p> }
  } else if explain_proposed(report, boundary) is some(text) {
    placeholder = report.proposal.cutoffs.at(boundary)
    <p>"{text} A placeholder of {placeholder} stands in, so that every score has a level."</p>
  }
}

view Offer(report: Report, boundary: Boundary) {
  <footer class="offer">
    if report.can_pinpoint(boundary) {
      <button
        aria-label="Pinpoint {boundary.level.title}"
        on.click={store.begin_pinpointing(boundary)}
      >
        "Pinpoint"
      </button>
    } else {
      "{boundary.level.title} has been pinpointed twice, which is the most for one round."
    }
  </footer>
}

// Why an adopted cutoff is unsupported.
fn explain_adopted(report: Report, boundary: Boundary, adopted: Cutoffs) -> Text? {
  reason = match try why_unsupported(report, adopted, boundary) {
    :unsupported_proposal => "the verdicts support no proposal for {boundary.level.title}"
    :nothing_near(side) => describe_lack(boundary, side)
  }

  "{adopted.at(boundary)} is unsupported, since {reason}."
}

// Once cutoffs are adopted, this leads in to whatever is said of the proposal.
fn describe_proposal(report: Report, boundary: Boundary, adopted: Cutoffs) -> Text {
  proposed = report.proposal.supported(boundary) else return "The proposal is unsupported"
  if proposed == adopted.at(boundary) {
    "The proposal was the same"
  } else {
    "The proposal was {proposed}"
  }
}

fn describe_dependence(report: Report, boundary: Boundary, cutoff: Score) -> Text {
  match dependence(report.influences, boundary, cutoff) {
    :steady => "Stays put without any one panelist."
    :shifts(points, seats) =>
      "Moves {points.with_noun("point", "points")} without {any_of(report, seats)}."
    :rests_on(seats) => "Loses its support without {any_of(report, seats)}."
  }
}

fn any_of(report: Report, seats: [Size]) -> Text {
  seats.map(seat => report.name(seat)).join(" or ")
}

// Why a proposed cutoff isn't at its curve's crossing, or is unsupported.
fn explain_proposed(report: Report, boundary: Boundary) -> Text? {
  if report.verdicts.is_empty() { return "No paper was judged." }

  level = boundary.level.title
  match report.proposal.finding(boundary) {
    :at_crossing => none
    :moved(from) => "The verdicts point to {from}, but that would leave a level with no scores."
    :crowded_out => "Making room for the other levels moved {level} past its evidence."
    :nothing_below => "On balance, the panel found no score low enough to fall short of {level}."
    :nothing_above => "On balance, the panel found no score high enough for {level}."
    :nothing_near(side) => "The cutoff would be {report.proposal.cutoffs.at(boundary)}, but {describe_lack(boundary, side)}."
  }
}

fn describe_lack(boundary: Boundary, side: Side) -> Text {
  level = boundary.level.title
  under = "no paper within {near_points} points under it was judged to fall short of {level}"
  over = "no paper at it or within {near_points} points over it was judged to reach {level}"
  match side {
    :under => under
    :over => over
    :both => "{under}, and {over}"
  }
}
