// The first screen, which says what the job is and seats the panel.
import ../papers/questions { Points, Question }
import ../rules/chance { Seed }
import ../rules/levels { top_score }
import ../rules/students
import ../store
import ./setup { Setup }
import ./sheet { Written }

// Three answers to one question, by their points and their handwriting.
const scraps: List<(Points, Seed)> = [(1, 3), (3, 5), (5, 10)]

pub view Welcome() {
  <div class="welcome">
    <section class="pitch">
      <h1>"How good is " <em>"good enough?"</em></h1>
      <p class="lede">
        "{students.total.with_commas()} fifth graders took a {top_score}-point math test, and the state "
        "must say which scores are Basic, Proficient and Advanced. Your panel reads their work with "
        "the scores sealed. Its verdicts draw the lines."
      </p>
      <figure>
        <figcaption>{Question.buses.prompt}</figcaption>
        for at, (points, hand) in scraps key at {
          <div class="scrap"><Written answer={Question.buses.answers(points)[0]} hand={hand}/></div>
        }
      </figure>
    </section>
    <div class="stack">
      if store.is_unreadable {
        <p class="alert warning">"The round that was saved here can't be read."</p>
      }
      <Setup/>
      <button class="link example" on.click={store.show_example()}>
        "Or see a simulated panel's report"
      </button>
    </div>
    <ol class="steps">
      <li>
        <h2>"Judge the work"</h2>
        "Each panelist reads four papers a turn, and gives each a level. Nobody sees a score."
      </li>
      <li>
        <h2>"Close in"</h2>
        "The page fits a rising curve to the verdicts, and deals more papers from where opinion divides."
      </li>
      <li>
        <h2>"Break the seals"</h2>
        "See the cutoffs, how far any one panelist moved them, and how many students land in each level."
      </li>
    </ol>
  </div>
}
