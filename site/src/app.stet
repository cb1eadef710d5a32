import ./study
import ./views/sheet { Sheet }
import ./views/welcome { Welcome }

view Page() {
  <div class="page">
    <header>
      <svg viewBox="0 0 30 22" aria-hidden="true"><path d="M2 20H9L13 11H18L22 2H28"/></svg>
      "Where Passing Begins"
    </header>
    <main>
      if study.current?.desk() is some(desk) { <Sheet paper={desk.paper}/> } else { <Welcome/> }
    </main>
  </div>
}
