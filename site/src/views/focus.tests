// What Space and Enter do after the judging buttons have been pressed.
import test_tabs { BrowserTab, becomes_true, css, wait }
import ../testing/acting { give, open_with }

with test_tabs

fn heading(tab: BrowserTab) -> Text { tab.texts(css("h1")).join("") }

test "after a click Space scrolls the paper, and only presses a button that was tabbed to" {
  set_time_limit(120s)
  tab = open_with(["Ana"])
  tab.resize(1280, 400)
  give(tab, :basic)
  wait(2s)
  top = tab.bounding_box(css(".sheet")).y
  for key in ["space", "enter"] { tab.press(key) }
  expect heading(tab) == "Ana Paper 2 of 12"
  expect becomes_true(5s, () => tab.bounding_box(css(".sheet")).y < top - 100.0)

  give(tab, :basic, times: 2)
  tab.click("Take back")
  tab.press("space")
  expect heading(tab) == "Ana Paper 3 of 12"

  for _ in 0..10 {
    if not tab.is_focused("Proficient") { tab.press("tab") }
  }

  wait(1s)
  tab.press("space")
  expect heading(tab) == "Ana Paper 4 of 12"
  expect tab.texts(css(".level-proficient .count")) == ["1 so far"]
}

const buttons: List<Text> = ["Below Basic", "Basic", "Proficient", "Advanced", "Take back"]

// The press may come too soon to give a verdict, or while the keyboard's focus is on a button.
fn expect_keys_change_nothing_after(tab: BrowserTab, press: fn()) {
  tab.set_frame_rate(2)
  for (pause, was_tabbed_to) in [(0s, false), (1s, false), (0s, true), (1s, true)] {
    give(tab, :basic)
    wait(pause)
    if was_tabbed_to { tab.focus("Proficient") }
    press()
    before = heading(tab)
    for key in ["space", "enter"] {
      wait(1s)
      tab.press(key)
      expect heading(tab) == before
    }
  }
}

type Click = single | double | right

test "however a judging button is clicked, Space and Enter then change no verdict" {
  (button, click) = (each(buttons), each(Click.all))
  tab = open_with(["Ana"])
  give(tab, :basic, times: 4)
  expect_keys_change_nothing_after(tab, () => match click {
    :single => tab.click(button)
    :double => tab.double_click(button)
    :right => tab.right_click(button)
  })
}

test "after a tap on a judging button, Space and Enter change no verdict" {
  set_time_limit(120s)
  button = each(buttons)
  tab = open_with(["Ana"])
  give(tab, :basic)
  expect_keys_change_nothing_after(tab, () => tab.tap(button))
}

test "Space or Enter presses a judging button that has the keyboard's focus, which it keeps" {
  (button, key) = (each(buttons), each("space", "enter"))
  tab = open_with(["Ana"])
  give(tab, :basic, times: 3)
  tab.focus(button)
  for presses in 1..=2 {
    wait(1s)
    tab.press(key)
    expect heading(tab)
      == "Ana Paper {4 + if button == "Take back" { -presses } else { presses }} of 12"
  }
}

test "after a click ends a turn, the focus goes to the next person's name" {
  tab = open_with(["Ana", "Ben"])
  tab.click("Start my turn")
  give(tab, :basic, times: 4)
  expect tab.is_focused(css("h1", text: "Ben"))
}
