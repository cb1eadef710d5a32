// The page never shows unsaved verdicts or an unsaved adoption without saying so.
import test_tabs { BrowserTab, css, open_tab, wait }
import ./views/acting { give, open_with }

with test_tabs

const warning = "Your changes couldn't be saved on this device."

fn warns(tab: BrowserTab) -> Bool { tab.has_text(css("body"), warning) }

// Presses any button that comes with the warning, as someone who wants it out of the way would.
fn try_to_dismiss(tab: BrowserTab) {
  tab.press("escape")
  if tab.is_visible("Dismiss") { tab.click("Dismiss") }
}

test "while storage is full every screen says so, and the warning goes once a save succeeds" {
  tab = open_with(["Ana"])
  give(tab, :basic)
  expect not warns(tab)
  tab.set_storage_full(true)
  for _ in 2..=12 {
    give(tab, :basic)
    try_to_dismiss(tab)
    expect warns(tab)
  }

  tab.click("Break the seals")
  expect warns(tab) and tab.is_visible("1 panelist · 12 verdicts")

  tab.set_storage_full(false)
  tab.click("Adopt")
  expect not warns(tab)
  tab.reload()
  expect tab.is_visible("Adopted") and tab.is_visible("1 panelist · 12 verdicts")
}
