// The screen of an open round. Nothing here depends on a score, or on another panelist's verdicts.
import widgets/shortcuts
import ../judging
import ../rules/levels { Level }
import ../rules/round { Round }
import ./sheet { Sheet }

pub view Room(round: Round) {
  <div class="room">
    <div class="stage">
      if judging.desk is some(desk) {
        number = round.levels_given_by(desk.seat).size + 1
        <h1 aria-live="polite">
          "{round.panel.members[desk.seat].name} "
          <small>"Paper {number} of {round.panel.length.papers_each}"</small>
        </h1>
        <div class="dealt" key={round.judged()}><Sheet paper={desk.paper}/></div>
      }
    </div>
    <aside>
      if judging.desk is some(desk) { <Piles given={round.levels_given_by(desk.seat)}/> }
      <Roster round={round}/>
    </aside>
  </div>
}

view Piles(given: [Level]) {
  <section class="piles" aria-labelledby="piles-title">
    <h2 id="piles-title">"What level is this student?"</h2>
    for level in Level.all {
      count = given.count(other => other == level)
      <button
        class="plain pile level-{level.name}"
        aria-label={level.title}
        aria-describedby="meaning-{level.name}"
        on.click={judging.give(level)}
      >
        <span class="key"><shortcuts.KeyCaps keys={judging.key_for(level)}/></span>
        <strong>{level.title}</strong>
        if count > 0 { <span class="count" key={count}>"{count} so far"</span> }
        <span class="meaning" id="meaning-{level.name}">{level.meaning}</span>
      </button>
    }
  </section>
}

view Roster(round: Round) {
  <ul class="roster" aria-label="The panel's progress">
    for seat, member in round.panel.members key seat {
      (done, due) = (round.levels_given_by(seat).size, round.panel.length.papers_each)
      <li aria-current={judging.desk?.seat == seat}>
        <span>
          {member.name} if member.reader != :person { <small>" simulated"</small> }
        </span>
        <progress max={due} value={done} aria-label="Papers judged by {member.name}"></progress>
        <small class="done">"{done}/{due}"</small>
      </li>
    }
  </ul>
}
