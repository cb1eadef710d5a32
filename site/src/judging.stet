// What the person at the screen can do while a round is open, by the buttons or by the keys.
import widgets/shortcuts
import ./rules/levels { Level }
import ./study

pub live desk = study.current?.desk()

// The pause keeps a double click from judging a paper that has only just been dealt.
pub action give(level: Level) {
  skip if running

  study.judge(@desk else return, level)
  Window.scroll("html", 0, 0)
  await sleep(500ms)
}

var listener = shortcuts.Listener()

live commands =
  Level.all.map(level => shortcuts.Command { id: level, label: level.title, keys: key_for(level) })

pub fn key_for(level: Level) -> shortcuts.Keys { "{Int(level) + 1}" }

pub fn press(key: KeyEvent) {
  if key.repeat or @desk is none { return }
  if @listener.press(key, @commands) is some(level) { give(level) }
}
