// What Space and Enter do after the judging buttons have been pressed.
import test_tabs { BrowserTab, becomes_true, css, wait }
import ./acting { give, open_with }

with test_tabs

fn heading(tab: BrowserTab) -> Text { tab.texts(css("h1")).join("") }

test "after a click Space scrolls the paper, and only presses a button that was tabbed to" {
  set_time_limit(120s)
  tab = open_with(["Ana"])
  tab.resize(1280, 400)
  give(tab, :basic)
  wait(2s)
  top = tab.bounding_box(css(".sheet")).y
  for key in ["space", "enter"] { tab.press(key) }
  expect heading(tab) == "Ana Paper 2 of 12"
  expect becomes_true(5s, () => tab.bounding_box(css(".sheet")).y < top - 100.0)

  give(tab, :basic, times: 2)
  tab.click("Take back")
  tab.press("space")
  expect heading(tab) == "Ana Paper 3 of 12"

  for _ in 0..10 {
    if not tab.is_focused("Proficient") { tab.press("tab") }
  }

  wait(1s)
  tab.press("space")
  expect heading(tab) == "Ana Paper 4 of 12"
  expect tab.texts(css(".level-proficient .count")) == ["1 so far"]
}

const buttons: List<Text> = ["Below Basic", "Basic", "Proficient", "Advanced", "Take back"]

type Touch = click | double_click | right_click | tap

test "however a pointer presses one of the buttons, Space and Enter then change no verdict" {
  set_time_limit(120s)
  (button, touch) = (each(buttons), each(Touch.all))
  tab = open_with(["Ana"])
  give(tab, :basic, times: 3)
  if each(false, true) { wait(1s) }  // Otherwise the press comes too soon to give a verdict.
  if each(false, true) { tab.focus("Proficient") }
  match touch {
    :click => tab.click(button)
    :double_click => tab.double_click(button)
    :right_click => tab.right_click(button)
    :tap => tab.tap(button)
  }

  before = heading(tab)
  for key in ["space", "enter"] {
    wait(1s)
    tab.press(key)
    expect heading(tab) == before
  }
}

test "a button that has the keyboard's focus can be pressed by either key, and keeps the focus" {
  (button, key) = (each(buttons), each("space", "enter"))
  tab = open_with(["Ana"])
  give(tab, :basic, times: 3)
  tab.focus(button)
  for presses in 1..=2 {
    wait(1s)
    tab.press(key)
    expect heading(tab)
      == "Ana Paper {4 + if button == "Take back" { -presses } else { presses }} of 12"
  }
}
