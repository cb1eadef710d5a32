// What the person at the screen can do while a sitting is open, by the buttons or by the keys.
import widgets/dialog
import widgets/shortcuts
import ./rules/levels { Level }
import ./rules/sitting { Desk, Sitting }
import ./store

pub live desk = store.current?.desk()

live at_screen = store.current?.panel.only_person() else store.current?.signed_in

// The paper on the screen, which is none while the screen is being passed on.
pub live reading = if @desk?.seat == @at_screen { @desk } else { none }

pub live can_take_back = @at_screen is some(seat) and store.current?.can_take_back(seat) == true

// A paper can only be judged once it has been showing for a moment. Otherwise the second half of a
// double click would judge a paper that nobody has read.
var ready_to_judge: Desk? = none

task show_paper {
  restart on @reading

  Window.scroll("html", 0, 0)
  await sleep(500ms)
  @ready_to_judge = @reading
}

pub fn give(level: Level) {
  if @reading is some(seen) and @ready_to_judge == seen { store.judge(seen, level) }
}

pub fn take_back() {
  if @at_screen is some(seat) { store.take_back(seat) }
}

pub fn noun_for(sitting: Sitting) -> Text {
  if sitting.pinpointed_boundary() is none { "round" } else { "pinpointing" }
}

pub action end_sitting() {
  skip if running

  sitting = store.current else return
  left = sitting.planned() - sitting.judged()
  if left > 0 {
    cost = if sitting.pinpointed_boundary() is none {
      "a boundary may be unsupported"
    } else {
      "some panelists will get no cutoff of their own"
    }

    detail = "That leaves {left.with_noun("paper", "papers")} unread, so {cost}. "
      + "Once the scores are out, no verdict can be added or changed."
    end = "End the {noun_for(sitting)}"
    if not await dialog.confirm("{end} early?", detail: detail, accept: end) { return }
  }

  store.end(sitting)
}

type Move = give(Level) | take_back

fn commands() -> List<shortcuts.Command<Move>> {
  var all: List<shortcuts.Command<Move>> = [
    shortcuts.Command { id: :take_back, label: "Take back", keys: "mod+z" },
  ]
  for level in Level.all {
    all.push(shortcuts.Command { id: :give(level), label: level.title, keys: key_for(level) })
  }

  all
}

var listener = shortcuts.Listener()

pub fn key_for(level: Level) -> shortcuts.Keys { "{Int(level) + 1}" }

pub fn press(key: KeyEvent) {
  if key.repeat or store.current?.has_ended != false { return }
  move = @listener.press(key, commands()) else return
  match move {
    :give(level) => give(level)
    :take_back => take_back()
  }
}
