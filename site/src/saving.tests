// The page never shows unsaved verdicts or an unsaved adoption without saying so.
import test_tabs { BrowserTab, css, open_tab, wait }
import ./views/acting { give, open_report, open_with }

with test_tabs

const warning = "Your changes couldn't be saved on this device."

fn warns(tab: BrowserTab) -> Bool { tab.has_text(css("body"), warning) }

// Presses any button that comes with the warning, as someone who wants it out of the way would.
fn try_to_dismiss(tab: BrowserTab) {
  tab.press("escape")
  if tab.is_visible("Dismiss") { tab.click("Dismiss") }
}

test "while storage is full every screen says so, and the warning goes once a save succeeds" {
  tab = open_with(["Ana"])
  give(tab, :basic)
  expect not warns(tab)
  tab.set_storage_full(true)
  for _ in 2..=12 {
    give(tab, :basic)
    try_to_dismiss(tab)
    expect warns(tab)
  }

  tab.click("Break the seals")
  expect warns(tab) and tab.is_visible("1 panelist · 12 verdicts")

  tab.set_storage_full(false)
  tab.click("Adopt")
  expect not warns(tab)
  tab.reload()
  expect tab.is_visible("Adopted") and tab.is_visible("1 panelist · 12 verdicts")
}

// Each of these saves, so long as any question that it brings up is answered.
fn saving_buttons(tab: BrowserTab) -> List<Text> {
  labels = [
    "End early", "Take back", "Cancel this round", "Cancel this pinpointing", "Adopt", "Withdraw",
    "Next round", "New panel", "Begin the round", "32",
  ]
  all = [css(".pile.level-basic:enabled"), css(".level-basic .offer button")][..]
    + labels.map(label => css("button:enabled", text: label))
  all.filter(button => tab.count(button) > 0)
}

fn study_shown(tab: BrowserTab) -> List<Text> {
  tab.texts(css("h1, .eyebrow, .adopted, [role='tab'], [aria-pressed='true']"))
}

// The other tab hears of every save that succeeds, so it shows what a reload would.
test "whatever is pressed, the page warns if a reload would lose it, and not once it's saved" (
  steps: [(u8, Bool); 8],
) {
  set_time_limit(120s)
  tab = open_report(["Ana"], [(10, :basic), (20, :proficient)])
  other = open_tab("/")
  for it in [tab, other] { it.set_frame_rate(2) }
  for (choice, is_full) in steps {
    tab.set_storage_full(is_full)
    wait(1s)
    offered = saving_buttons(tab)
    tab.click(offered[Int(choice) % offered.size])
    if tab.count(css("dialog")) > 0 { tab.click(css("dialog .primary, dialog .danger")) }
    try_to_dismiss(tab)

    if study_shown(tab) != study_shown(other) { expect warns(tab) }
    if not is_full { expect not warns(tab) }
  }
}
