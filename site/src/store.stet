// The page's state, which is kept in the browser: the panel being set up, and its study.
import storage
import widgets/dialog
import ./rules/chance { Seed }
import ./rules/levels { Boundary, Cutoffs, Level }
import ./rules/panel { Panel, Panelist }
import ./rules/sitting { Desk, Sitting }
import ./rules/standing { Standing }
import ./rules/study { Study }

const colleagues: List<Panelist> = [
  Panelist { name: "Ms. Okafor", reader: :moderate },
  Panelist { name: "Mr. Lindqvist", reader: :strict },
  Panelist { name: "Mrs. Delgado", reader: :lenient },
]

const first_draft = Panel {
  members: [Panelist { name: "You", reader: :person }] + colleagues,
  length: :short,
}

// The page draws its own warning, since the slots' notice can be dismissed.
live saved_draft = storage.slot("passing.panel", first_draft, shows_notice: false)
live saved = storage.slot("passing.study", Study(), shows_notice: false)

pub live draft = @saved_draft.value
pub live current = @saved.value.current
pub live standings: List<Standing> = @saved.value.standings()
pub live is_unreadable = @saved.is_unreadable
pub live is_unsaved = @saved.has_failed or @saved_draft.has_failed

pub fn set_draft(panel: Panel) {
  @saved_draft.set(panel)
  retry_study()
}

pub fn begin_first_round() {
  if Sitting.begin(@draft, new_seed()) is some(first) { open(first) }
}

pub fn show_example() {
  guests = [
    Panelist { name: "Mr. Tanaka", reader: :erratic },
    Panelist { name: "Ms. Haddad", reader: :moderate },
  ]
  var example = Sitting.begin(Panel { members: colleagues + guests, length: :standard }, new_seed())
    else panic("the example's panel is valid")
  example.end()
  open(example)
}

pub fn begin_next_round() {
  latest = @current else return
  if Sitting.begin(latest.panel, new_seed()) is some(next) { follow_with(next) }
}

pub fn begin_pinpointing(boundary: Boundary) {
  latest = @standings.last()?.report else return
  eight = latest.next_eight(boundary) else return
  if Sitting.begin(latest.panel, new_seed(), eight: eight) is some(next) { follow_with(next) }
}

pub fn adopt(cutoffs: Cutoffs) { change(it => it.adopt(cutoffs)) }

pub fn withdraw() { change(it => it.withdraw()) }

// This asks first, unless only simulated verdicts would be lost.
pub action start_over() {
  skip if running

  seen = copy @saved.value
  has_adopted = @standings.any(it => it.adopted is not none)
  has_judged = @standings.any(it => it.report.simulated_verdicts() < it.report.verdicts.size)
  if has_adopted or has_judged {
    detail = "This erases the panel's verdicts and reports from this browser."
    is_sure = await dialog.confirm(
      "Start over?",
      detail: detail,
      accept: "Erase them",
      is_destructive: true,
    )
    if not is_sure { return }
  }

  // If another tab has moved on in the meantime, the answer wasn't about what's saved now.
  change(it => if it == seen { it = Study() })
}

pub fn sign_in(seat: Size) { change(it => it.sign_in(seat)) }

pub fn judge(seen: Desk, level: Level) { change(it => it.judge(seen, level)) }

pub fn take_back(seat: Size) { change(it => it.take_back(seat)) }

pub fn end(meant: Sitting) { change(it => it.end(meant)) }

pub fn cancel_sitting() { change(it => it.cancel_sitting()) }

fn open(first: Sitting) { change(it => it.open(first)) }

fn follow_with(next: Sitting) { change(it => it.follow_with(next)) }

// Every change goes through here. If another tab has saved since this one last heard, the press was
// about something else, so it only brings this tab up to date.
fn change(make_change: pure fn(edit Study)) {
  shown = copy @saved.value
  @saved.change(it => if it == shown { make_change(edit it) })
  retry_draft()
}

// The draft and the study share one warning, so a save of either tries the other again. The study
// is saved by an empty change, since `set` would write over verdicts from another tab.
fn retry_study() {
  if @saved.has_failed {
    @saved.change(_ => {})
  }
}

// A draft does replace another tab's. A change would keep failing, and the warning would stay up.
fn retry_draft() {
  if @saved_draft.has_failed { @saved_draft.set(@draft) }
}

fn new_seed() -> Seed { u32(Random.below(1 << 32)) }
