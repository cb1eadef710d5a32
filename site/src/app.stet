import widgets/dialog
import ./judging
import ./store
import ./views/room { Room }
import ./views/rounds { Rounds }
import ./views/unsaved { Unsaved }
import ./views/welcome { Welcome }

view Page() {
  <div class="page" on.keydown={judging.press(event)}>
    <Unsaved/>
    <header>
      <svg viewBox="0 0 30 22" aria-hidden="true"><path d="M2 20H9L13 11H18L22 2H28"/></svg>
      "Where Passing Begins"
    </header>
    <main tabindex="-1">
      if not store.standings.is_empty() {
        <Rounds standings={store.standings}/>
      } else if store.current is some(sitting) {
        <Room sitting={sitting}/>
      } else {
        <Welcome/>
      }
    </main>
    <footer>
      "The state, its test and its students are made up. Verdicts stay in this browser."
    </footer>
    <dialog.ConfirmDialog/>
  </div>
}
