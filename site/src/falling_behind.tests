// A browser tab is behind if another has saved since it last heard, or since it asked a question
// that's still open. A press in it then changes nothing that it hasn't shown.
import test_tabs { BrowserTab, css, open_tab, wait }
import ./testing/acting { confirm_if_asked, end_after_one, end_early, give, open_with }
import ./testing/example_reports { open_adopted_example, open_rough_example, open_worked_example }
import ./testing/saves { save_study, saved_study }

with test_tabs

fn go_to(tab: BrowserTab, study: Text?) {
  save_study(tab, study)
  wait(1s)
}

// Leaves the tab showing one study, with a newer one saved that it hasn't heard of.
fn fall_behind(tab: BrowserTab, shown: Text?, newer: Text?) {
  expect newer != shown
  go_to(tab, shown)
  save_study(tab, newer, is_heard: false)
}

// What's saved after each of these presses.
fn saves_after(tab: BrowserTab, buttons: [Str]) -> List<Text?> {
  var saves = List<Text?>()
  for button in buttons {
    wait(1s)
    tab.click(button)
    saves.push(saved_study(tab))
  }

  saves
}

// What's saved after no papers, one and all, then at the report, in the next round and at the end.
fn stages(tab: BrowserTab) -> List<Text?> {
  var found: List<Text?> = [saved_study(tab)]
  for papers in [1, 11] {
    give(tab, :basic, times: papers)
    found.push(saved_study(tab))
  }

  for button in ["Break the seals", "Next round"] {
    tab.click(button)
    found.push(saved_study(tab))
  }

  for button in ["Cancel this round", "New panel", "Erase them"] { tab.click(button) }

  found + [saved_study(tab)]
}

test "no button of a tab that's behind changes a study that it hasn't shown" {
  set_time_limit(120s)
  tab = open_with(["Ana"])
  tab.set_frame_rate(2)
  all = stages(tab)
  shown = all[each(0..6)]
  go_to(tab, shown)
  buttons = tab.texts(css(".room button:not([disabled]), .actions button, .begin, .example"))
  expect buttons.size >= 2

  for newer in all.filter(stage => stage != shown) {
    for button in buttons {
      fall_behind(tab, shown, newer)
      tab.click(css("button", text: button))
      confirm_if_asked(tab)
      expect (button, saved_study(tab)) == (button, newer)
    }
  }
}

test "when two tabs judge one paper at once, the second verdict doesn't land on the next paper" {
  tab = open_with(["Ana"])
  shown = saved_study(tab)
  give(tab, :basic)
  newer = saved_study(tab)
  fall_behind(tab, shown, newer)
  expect tab.texts(css(".done")) == ["0/12"]
  tab.click("Advanced")
  expect saved_study(tab) == newer
}

test "a tab that hasn't heard that the scores are out can't add a verdict or take one back" {
  tab = open_with(["Ana"])
  give(tab, :basic)
  shown = saved_study(tab)
  end_early(tab, "round")
  newer = saved_study(tab)
  fall_behind(tab, shown, newer)
  tab.click(each("Advanced", "Take back"))
  expect saved_study(tab) == newer
}

test "a tab that hasn't heard of a person's verdict can't cancel the round" {
  tab = open_with(["Ana"])
  shown = saved_study(tab)
  give(tab, :basic)
  newer = saved_study(tab)
  fall_behind(tab, shown, newer)
  tab.click("Cancel this round")
  expect saved_study(tab) == newer
}

test "a tab that hasn't heard of a verdict can't take it back" {
  tab = open_with(["Ana"])
  give(tab, :basic)
  shown = saved_study(tab)
  give(tab, :advanced)
  newer = saved_study(tab)
  fall_behind(tab, shown, newer)
  tab.click("Take back")
  expect saved_study(tab) == newer

  // It has now caught up, so a second press works.
  expect tab.texts(css(".done")) == ["2/12"]
  tab.click("Take back")
  expect tab.texts(css(".done")) == ["1/12"]
}

test "a tab that hasn't heard that a paper is waiting again can't break the seals" {
  tab = open_with(["Ana"])
  give(tab, :basic, times: 12)
  shown = saved_study(tab)
  tab.click("Take back")
  newer = saved_study(tab)
  fall_behind(tab, shown, newer)
  tab.click("Break the seals")
  expect saved_study(tab) == newer
}

test "a tab that's behind can't begin a pinpointing over another, or bring back an old report" {
  tab = open_rough_example()
  shown = saved_study(tab)
  buttons = [
    "Pinpoint Basic",
    "Start my turn",
    "Basic",
    "End early",
    "End the pinpointing",
    "Next round",
  ]
  for newer in saves_after(tab, buttons) {
    fall_behind(tab, shown, newer)
    tab.click("Pinpoint Proficient")
    expect saved_study(tab) == newer
  }
}

test "a tab that's behind can't adopt or withdraw over a decision or a report that it hasn't shown" {
  set_time_limit(120s)
  tab = open_adopted_example()
  shown = saved_study(tab)
  tab.click("Raise the Basic cutoff")
  buttons = [
    "Adopt", "Withdraw", "Next round", "Start my turn", "Basic", "End early", "End the round",
    "Adopt",
  ]
  for newer in saves_after(tab, buttons) {
    for button in ["Adopt", "Withdraw"] {
      fall_behind(tab, shown, newer)
      tab.click(button)
      expect (button, saved_study(tab)) == (button, newer)
    }
  }
}

test "a tab that hears of a new round, but missed the end of the last, asks who is at the screen" {
  tab = open_with(["Ana", "Ben"])
  newer = saved_study(tab)
  for button in ["Cancel this round", "Begin the round", "Start my turn"] { tab.click(button) }
  save_study(tab, newer)
  expect tab.texts(css("h1")) == ["Ana"]
}

test "a question that's left open doesn't erase or end a round that another tab has begun" {
  tab = open_worked_example()
  other = open_tab("/")
  tab.click("New panel")
  other.click("Next round")
  tab.click("Erase them")
  expect other.is_visible("Start my turn")

  tab.click("Start my turn")
  give(tab, :basic)
  tab.click("End early")
  end_after_one(other)
  for button in ["Next round", "Start my turn"] { other.click(button) }
  give(other, :basic)
  tab.click("End the round")
  expect other.texts(css("h1")) == ["Ana Paper 2 of 12"]
}

test "two tabs share a pinpointing, and a question that's left open doesn't end the next one" {
  tab = open_rough_example()
  other = open_tab("/")
  for button in ["Pinpoint Basic", "Start my turn"] { tab.click(button) }
  give(other, :basic)
  give(tab, :advanced)
  expect tab.screen() == other.screen() and other.texts(css(".done")) == ["2/8", "0/8"]

  tab.click("End early")
  end_early(other, "pinpointing")
  for button in ["Pinpoint Basic", "Start my turn"] { other.click(button) }
  give(other, :basic)
  tab.click("End the pinpointing")
  expect other.texts(css("h1")) == ["Ana Paper 2 of 8"]
}
