import widgets/dialog
import ./judging
import ./study
import ./views/room { Room }
import ./views/welcome { Welcome }

view Page() {
  <div class="page" on.keydown={judging.press(event)}>
    <header>
      <svg viewBox="0 0 30 22" aria-hidden="true"><path d="M2 20H9L13 11H18L22 2H28"/></svg>
      "Where Passing Begins"
    </header>
    <main tabindex="-1">
      if study.current is some(round) {
        if round.has_ended { <h1>"The round has ended"</h1> } else { <Room round={round}/> }
      } else {
        <Welcome/>
      }
    </main>
    <dialog.ConfirmDialog/>
  </div>
}
