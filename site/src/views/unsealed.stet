// The judged papers, now with their scores, their marks and everyone's verdicts.
import icons { Icon }
import widgets/dialog
import ../papers/paper { make_up }
import ../papers/questions { Question }
import ../rules/archive { JudgedPaper }
import ../rules/levels { Level }
import ../rules/report { Report }
import ../rules/verdicts { Sample, Verdict }
import ./sheet { Sheet, Written }
import ./unsaved { Unsaved }

// Each card quotes a different question, so that the cards don't all read alike.
const quoted: List<Question> = Question.all[..4]

pub view Unsealed(report: Report, edit opened: Sample?) {
  live papers = archive.gather(report.verdicts, dealt: report.latest_eight()?.papers else [])
  live disputed = archive.most_disputed(@papers, quoted.size)

  <section class="part">
    <hgroup>
      <h2>"The papers that split the panel"</h2>
      if @disputed.is_empty() {
        <p>"No paper was given two different levels."</p>
      } else {
        <p>
          "These are worth talking over before another round. Open one to see how it was marked."
        </p>
      }
    </hgroup>
    if not @disputed.is_empty() {
      <ul class="disputed">
        for at, paper in @disputed key at {
          <Excerpt
            report={report}
            judged={paper}
            question={quoted[at]}
            on.open={@opened = paper.sample}
          />
        }
      </ul>
    }
    if @papers.first() is some(lowest) {
      <button class="browse" on.click={@opened = lowest.sample}>"Leaf through every paper"</button>
    }
  </section>
  if @papers.find_where(paper => paper.sample == @opened) is some(at) {
    <Viewer report={report} papers={@papers} at={at} on.open={@opened = value}/>
  }
}

view Excerpt(report: Report, judged: JudgedPaper, question: Question, on.open) {
  live work = make_up(report.seed, judged.sample).paper

  <li class="excerpt light">
    <button class="plain scored" on.click={on.open()}>"Scored {judged.sample.score}"</button>
    <p class="asked">{question.prompt}</p>
    <Written answer={@work.answers[Int(question)]} hand={@work.hand}/>
    <Said report={report} verdicts={judged.verdicts}/>
  </li>
}

view Viewer(report: Report, papers: [JudgedPaper], at: Size, on.open: Sample?) {
  live marked = make_up(report.seed, papers[at].sample)

  <dialog.Dialog class="viewer" aria-label="A marked paper" on.close={on.open(none)}>
    <div class="row">
      <button
        class="icon"
        aria-label="Previous paper"
        disabled={at == 0}
        on.click={on.open(papers[at - 1].sample)}
      >
        <Icon name={icons.chevron_left}/>
      </button>
      <button
        class="icon"
        aria-label="Next paper"
        disabled={at + 1 == papers.size}
        on.click={on.open(papers[at + 1].sample)}
      >
        <Icon name={icons.chevron_right}/>
      </button>
      <span role="status">"{at + 1} of {papers.size}, by score"</span>
      <button class="end" on.click={on.open(none)}>"Close"</button>
    </div>
    <Unsaved is_repeat={true}/>
    <Said report={report} verdicts={papers[at].verdicts}/>
    <Sheet paper={@marked.paper} marks={@marked.marks}/>
  </dialog.Dialog>
}

view Said(report: Report, verdicts: [Verdict]) {
  <ul class="said">
    if verdicts.is_empty() { <li>"Nobody judged this paper."</li> }
    for level in Level.all {
      names = verdicts.filter(it => it.level == level).map(it => report.name(it.seat))
      if names.is_empty() { continue }
      <li class="swatch level-{level.name}"><b>"{level.title}: "</b>{names.join(", ")}</li>
    }
  </ul>
}
