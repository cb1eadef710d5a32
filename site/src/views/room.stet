// The screen of an open round or pinpointing. It shows no score, and no verdict but the reader's
// own.
import browser
import icons { Icon }
import widgets/shortcuts
import ../judging
import ../rules/levels { Level }
import ../rules/sitting { Sitting }
import ../store
import ./sheet { Sheet }

pub view Room(sitting: Sitting) {
  <div class="room">
    <div>
      if sitting.pinpointed_boundary() is some(boundary) {
        <p class="eyebrow aim swatch level-{boundary.name}">"Pinpointing {boundary.level.title}"</p>
      }
      if judging.reading is some(desk) {
        number = sitting.levels_given_by(desk.seat).size + 1
        <h1 aria-live="polite">
          "{sitting.panel.members[desk.seat].name} "
          <small>"Paper {number} of {sitting.papers_each()}"</small>
        </h1>
        <div class="dealt" key={sitting.judged()}><Sheet paper={desk.paper}/></div>
      } else if judging.desk is some(desk) {
        <Folder eyebrow="Pass the screen on to" title={sitting.panel.members[desk.seat].name}>
          <p>"Judge each paper on its own. The others' verdicts stay hidden until the end."</p>
          <button class="primary" on.click={store.sign_in(desk.seat)}>"Start my turn"</button>
        </Folder>
      } else {
        <Folder eyebrow="The queue is empty" title="All {sitting.judged()} verdicts are in">
          <p>"Once the scores are out, no verdict can be changed."</p>
          <button class="primary" on.click={judging.end_sitting()}>"Break the seals"</button>
        </Folder>
      }
    </div>
    <aside>
      <Piles given={judging.reading.map(desk => sitting.levels_given_by(desk.seat)) else []}/>
      <Roster sitting={sitting}/>
      <div class="row">
        <JudgingButton disabled={not judging.can_take_back} on.click={judging.take_back()}>
          <Icon name={icons.undo_2}/>"Take back"
        </JudgingButton>
        if judging.desk is not none and sitting.has_heard_from_a_person() {
          <button class="ghost end" on.click={judging.end_sitting()}>"End early"</button>
        }
      </div>
      if not sitting.has_heard_from_a_person() {
        <button class="link" on.click={store.cancel_sitting()}>
          "Cancel this {judging.noun_for(sitting)}"
        </button>
      }
    </aside>
  </div>
}

// The closed folder that lies on the desk when there's no paper to read.
view Folder(eyebrow: Str, title: Str, children: view()) {
  <section class="folder light">
    <div class="label">
      <p class="eyebrow">{eyebrow}</p>
      <h1 tabindex="-1" autofocus>{title}</h1>
      children()
    </div>
  </section>
}

// A click or a tap leaves no button with the focus, so that Space goes on to scroll the paper.
view JudgingButton(children: view(), ...button) {
  <button on.mousedown.prevent={document.active_element?.blur()} ...>children()</button>
}

view Piles(given: [Level]) {
  <section class="piles" aria-labelledby="piles-title">
    <h2 id="piles-title">"What level is this student?"</h2>
    for level in Level.all {
      count = given.count(other => other == level)
      <JudgingButton
        class="plain pile level-{level.name}"
        aria-label={level.title}
        aria-describedby="meaning-{level.name}"
        disabled={judging.reading is none}
        on.click={judging.give(level)}
      >
        <span class="key"><shortcuts.KeyCaps keys={judging.key_for(level)}/></span>
        <strong>{level.title}</strong>
        if count > 0 { <span class="count" key={count}>"{count} so far"</span> }
        <span class="meaning" id="meaning-{level.name}">{level.meaning}</span>
      </JudgingButton>
    }
  </section>
}

view Roster(sitting: Sitting) {
  <ul class="roster" aria-label="The panel's progress">
    for seat, member in sitting.panel.members key seat {
      (done, due) = (sitting.levels_given_by(seat).size, sitting.papers_each())
      <li aria-current={judging.desk?.seat == seat}>
        <span>
          {member.name} if not member.is_person() { <small>" simulated"</small> }
        </span>
        <progress max={due} value={done} aria-label="Papers judged by {member.name}"></progress>
        <small class="done">"{done}/{due}"</small>
      </li>
    }
  </ul>
}
