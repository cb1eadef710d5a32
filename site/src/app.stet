import ./papers/paper { make_up }
import ./rules/verdicts { Sample }
import ./views/sheet { Sheet }

view Page() {
  <main class="flow"><Sheet paper={make_up(1, Sample { score: 22, version: 0 }).paper}/></main>
}
