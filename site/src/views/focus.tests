// What Space and Enter do after the judging buttons have been pressed.
import test_tabs { BrowserTab, becomes_true, css, wait }
import ./acting { give, open_with }

with test_tabs

fn heading(tab: BrowserTab) -> Text { tab.texts(css("h1")).join("") }

test "after a click Space scrolls the paper, and only presses a button that was tabbed to" {
  set_time_limit(120s)
  tab = open_with(["Ana"])
  tab.resize(1280, 400)
  give(tab, :basic)
  wait(2s)
  top = tab.bounding_box(css(".sheet")).y
  for key in ["space", "enter"] { tab.press(key) }
  expect heading(tab) == "Ana Paper 2 of 12"
  expect becomes_true(5s, () => tab.bounding_box(css(".sheet")).y < top - 100.0)

  give(tab, :basic, times: 2)
  tab.click("Take back")
  tab.press("space")
  expect heading(tab) == "Ana Paper 3 of 12"

  for _ in 0..10 {
    if not tab.is_focused("Proficient") { tab.press("tab") }
  }

  wait(1s)
  tab.press("space")
  expect heading(tab) == "Ana Paper 4 of 12"
  expect tab.texts(css(".level-proficient .count")) == ["1 so far"]
}
