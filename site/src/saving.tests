// The page never shows unsaved verdicts or an unsaved adoption without saying so.
import random
import test_tabs { BrowserTab, css, open_tab, wait }
import ./testing/acting { confirm_if_asked, end_early, give, open_with }
import ./testing/example_reports { open_rough_example }
import ./testing/saves { open_report, saved_study }

with test_tabs

const warning = "Your changes couldn't be saved on this device."

fn warns(tab: BrowserTab) -> Bool { tab.has_text(css("body"), warning) }

// Presses any button that comes with the warning, as someone who wants it out of the way would.
fn try_to_dismiss(tab: BrowserTab) {
  tab.press("escape")
  if tab.is_visible("Dismiss") { tab.click("Dismiss") }
}

test "while storage is full every screen says so, and the warning goes once a save succeeds" {
  tab = open_with(["Ana"])
  give(tab, :basic)
  expect not warns(tab)
  tab.set_storage_full(true)
  for _ in 2..=12 {
    give(tab, :basic)
    try_to_dismiss(tab)
    expect warns(tab)
  }

  tab.click("Break the seals")
  expect warns(tab) and tab.is_visible("1 panelist · 12 verdicts")

  tab.set_storage_full(false)
  tab.click("Adopt")
  expect not warns(tab)
  tab.reload()
  expect tab.is_visible("Adopted") and tab.is_visible("1 panelist · 12 verdicts")
}

// Each of these saves, so long as any question that it brings up is answered.
fn saving_buttons(tab: BrowserTab) -> List<Text> {
  labels = [
    "End early", "Take back", "Cancel this round", "Cancel this pinpointing", "Adopt", "Withdraw",
    "Next round", "New panel", "Begin the round", "32",
  ]
  all = [css(".pile.level-basic:enabled"), css(".level-basic .offer button")][..]
    + labels.map(label => css("button:enabled", text: label))
  all.filter(button => tab.count(button) > 0)
}

fn study_shown(tab: BrowserTab) -> List<Text> {
  tab.texts(css("h1, .eyebrow, .adopted, [role='tab'], [aria-pressed='true']"))
}

// The other tab hears of every save that succeeds, so it shows what a reload would.
test "whatever is pressed, the page warns if a reload would lose it, and not once it's saved" {
  set_time_limit(120s)
  var rng = random.new(u64(each(0..8)))
  tab = open_report(["Ana"], [(10, :basic), (20, :proficient)])
  other = open_tab("/")
  for it in [tab, other] { it.set_frame_rate(2) }
  for _ in 0..40 {
    is_full = rng.below(2) == 0
    tab.set_storage_full(is_full)
    wait(1s)
    offered = saving_buttons(tab)
    tab.click(offered[rng.below(offered.size)])
    confirm_if_asked(tab)
    try_to_dismiss(tab)

    if study_shown(tab) != study_shown(other) { expect warns(tab) }
    if not is_full { expect not warns(tab) }
  }
}

test "pressing Adopt again saves an adoption that couldn't be saved" {
  tab = open_rough_example()
  for is_full in [true, false] {
    tab.set_storage_full(is_full)
    tab.click("Adopt")
    expect warns(tab) == is_full
  }

  tab.reload()
  expect tab.is_visible("Adopted")
}

test "the form and the study have one warning, and a save of either saves both" {
  tab = open_tab("/")
  tab.set_storage_full(true)
  tab.type("Name of panelist 1", "Ana")
  try_to_dismiss(tab)
  expect warns(tab)
  tab.set_storage_full(false)
  tab.click("Begin the round")
  expect not warns(tab) and tab.stored(:local, "passing.panel")?.contains("Ana") == true

  tab.set_storage_full(true)
  tab.click("Cancel this round")
  expect warns(tab)
  tab.set_storage_full(false)
  tab.click("32")
  expect not warns(tab)
  tab.reload()
  expect tab.is_visible("Seat the panel")
}

test "a browser tab keeps warning if another has saved over what it couldn't, and erases nothing" {
  tab = open_with(["Ana"])
  other = open_tab("/")
  tab.set_storage_full(true)
  give(tab, :basic, times: 2)
  tab.set_storage_full(false)
  give(other, :advanced)
  give(tab, :basic)
  expect warns(tab) and not warns(other)
  tab.reload()
  expect not warns(tab) and tab.texts(css(".done")) == ["1/12"]
}

// One of the matches is wholly in the window, and none is over a paper or a button.
fn expect_in_sight(tab: BrowserTab, height: Int, within: Str = "body") {
  wait(1s)
  boxes = tab.bounding_boxes(css("{within} .unsaved"))
  expect boxes.any(box => box.y >= 0.0 and box.y + box.height <= F64(height))
  for other in tab.bounding_boxes(css("{within} :is(.sheet, .folder, button)")) {
    expect not boxes.any(box => box.overlaps(other))
  }

  expect not tab.overflows_horizontally(css("html"))
}

test "the warning is in sight on a paper, after Adopt and on a marked paper, and covers nothing" {
  set_time_limit(120s)
  (width, height) = each((360, 740), (1280, 800))
  tab = open_with(["Ana"])
  tab.resize(width, height)
  tab.set_storage_full(true)
  give(tab, :basic)
  expect_in_sight(tab, height)
  end_early(tab, "round")
  expect_in_sight(tab, height)
  for button in ["Adopt", "Withdraw"] {
    tab.click(button)
    expect_in_sight(tab, height)
  }

  tab.click("Leaf through every paper")
  expect_in_sight(tab, height, within: "dialog")

  tab.click("Close")
  tab.set_printing(true)
  expect tab.texts(css(".unsaved strong")) == [warning]
}

test "a browser tab that can't save isn't taken to be behind, and saves once there's room" {
  tab = open_with(["Ana"])
  tab.set_storage_full(true)
  give(tab, :basic, times: 3)
  expect tab.is_visible(warning)
  tab.set_storage_full(false)
  give(tab, :basic)
  tab.reload()
  expect tab.texts(css(".done")) == ["4/12"]
}

test "trying an unsaved study again from the form erases no verdict from another browser tab" {
  tab = open_with(["Ana"])
  other = open_tab("/")
  tab.set_storage_full(true)
  tab.click("Cancel this round")
  tab.set_storage_full(false)
  give(other, :basic)
  newer = saved_study(other)
  tab.click("32")
  expect warns(tab) and saved_study(tab) == newer
}

test "trying an unsaved form again replaces another browser tab's, and ends the warning" {
  tab = open_tab("/")
  other = open_tab("/")
  tab.set_storage_full(true)
  tab.type("Name of panelist 1", "Ana")
  tab.set_storage_full(false)
  other.type("Name of panelist 1", "Ben")
  tab.click("Begin the round")
  expect not warns(tab) and tab.stored(:local, "passing.panel")?.contains("Ana") == true
}
