// Several tabs share one saved study.
import test_tabs { BrowserTab, css, open_tab, wait }
import ./testing/acting { confirm_if_asked, end_early, give, open_with }
import ./testing/example_reports { open_adopted_example, open_rough_example }
import ./testing/saves { edit_saved_study, save_as_ended, save_study, saved_study }
import ./testing/screen { answers, nudges }

with test_tabs

// What's saved after no papers, one and all, then at the report, in the next round and at the end.
fn stages(tab: BrowserTab) -> List<Text?> {
  var found: List<Text?> = [saved_study(tab)]
  for papers in [1, 11] {
    give(tab, :basic, times: papers)
    found.push(saved_study(tab))
  }

  for button in ["Break the seals", "Next round"] {
    tab.click(button)
    found.push(saved_study(tab))
  }

  for button in ["Cancel this round", "New panel", "Erase them"] { tab.click(button) }

  found + [saved_study(tab)]
}

fn go_to(tab: BrowserTab, stage: Text?) {
  save_study(tab, stage)
  wait(1s)
}

test "no button of a tab that's behind changes a study that it hasn't shown" {
  set_time_limit(120s)
  tab = open_with(["Ana"])
  tab.set_frame_rate(2)
  all = stages(tab)
  shown = all[each(0..6)]
  go_to(tab, shown)
  buttons = tab.texts(css(".room button:not([disabled]), .actions button, .begin, .example"))
  expect buttons.size >= 2

  for newer in all.filter(stage => stage != shown) {
    for button in buttons {
      go_to(tab, shown)
      save_study(tab, newer, is_heard: false)
      tab.click(css("button", text: button))
      confirm_if_asked(tab)
      expect (button, saved_study(tab)) == (button, newer)
    }
  }
}

test "a tab that can't save isn't taken to be behind, and saves its verdicts once there's room" {
  tab = open_with(["Ana"])
  tab.set_storage_full(true)
  give(tab, :basic, times: 3)
  expect tab.is_visible("Your changes couldn't be saved on this device.")
  tab.set_storage_full(false)
  give(tab, :basic)
  tab.reload()
  expect tab.texts(css(".done")) == ["4/12"]
}

fn finish_anas_turn() -> BrowserTab {
  tab = open_with(["Ana", "Ben"])
  tab.click("Start my turn")
  give(tab, :basic, times: 4)
  tab
}

test "a turn's last verdict can still be taken back after a reload" {
  tab = finish_anas_turn()
  tab.reload()
  expect tab.is_enabled("Take back")
  tab.click("Take back")
  expect tab.texts(css("h1")) == ["Ana Paper 4 of 12"]
}

test "once the next person has started, no tab can take back the turn before theirs" {
  tab = finish_anas_turn()
  open_tab("/").click("Start my turn")
  expect tab.is_disabled("Take back")
}

test "a tab that hears of a new round, but missed the end of the last, asks who is at the screen" {
  tab = open_with(["Ana", "Ben"])
  newer = saved_study(tab)
  for button in ["Cancel this round", "Begin the round", "Start my turn"] { tab.click(button) }
  save_study(tab, newer)
  expect tab.texts(css("h1")) == ["Ana"]
}

type Step = start_turn | judge_one | judge_a_turn | take_back

// This tries to take back a verdict between turns, at the start of one, and in its middle.
const hesitant_turn: List<Step> = [
  :take_back, :judge_one, :start_turn, :take_back, :judge_one, :take_back, :judge_a_turn,
]

fn try_step(tab: BrowserTab, step: Step) {
  match step {
    :start_turn => if tab.is_visible("Start my turn") { tab.click("Start my turn") }
    :judge_one => if tab.is_enabled("Basic") { give(tab, :basic) }
    :judge_a_turn => while tab.is_enabled("Basic") { give(tab, :basic) }
    :take_back => tab.press("ctrl+z")
  }
}

test "all through a round, a tab shows just what another does, even after a reload" {
  set_time_limit(120s)
  tab = open_with(["Ana", "Ben"])
  other = open_tab("/")
  for step in List.filled(7, hesitant_turn).flatten() {
    try_step(tab, step)
    expect tab.screen() == other.screen()
    other.reload()
    expect tab.screen() == other.screen()
  }

  expect tab.is_visible("Break the seals")
}

test "an open round that was saved without a sign-in goes on, once someone has started their turn" {
  tab = finish_anas_turn()
  edit_saved_study(tab, `"signed_in":0,`, "")
  tab.reload()
  tab.click("Start my turn")
  give(tab, :basic)
  expect tab.texts(css(".done")) == ["4/12", "1/12"]
}

test "a tab that's behind can't begin a pinpointing over another, or bring back an old report" {
  tab = open_rough_example()
  shown = saved_study(tab)
  var later = List<Text?>()
  buttons = [
    "Pinpoint Basic",
    "Start my turn",
    "Basic",
    "End early",
    "End the pinpointing",
    "Next round",
  ]
  for button in buttons {
    wait(1s)
    tab.click(button)
    later.push(saved_study(tab))
  }

  for newer in later {
    go_to(tab, shown)
    save_study(tab, newer, is_heard: false)
    tab.click("Pinpoint Proficient")
    expect saved_study(tab) == newer
  }
}

test "two tabs share a pinpointing, and a question that's left open doesn't end the next one" {
  tab = open_rough_example()
  other = open_tab("/")
  for button in ["Pinpoint Basic", "Start my turn"] { tab.click(button) }
  give(other, :basic)
  give(tab, :advanced)
  expect tab.screen() == other.screen() and other.texts(css(".done")) == ["2/8", "0/8"]

  tab.click("End early")
  end_early(other, "pinpointing")
  for button in ["Pinpoint Basic", "Start my turn"] { other.click(button) }
  give(other, :basic)
  tab.click("End the pinpointing")
  expect other.texts(css("h1")) == ["Ana Paper 2 of 8"]
}

test "a round that was saved before there was pinpointing has the same papers, and can have one" {
  tab = open_tab("/")
  go_to(
    tab,
    `{"earlier":[],"current":{"panel":{"members":[{"name":"Ana","reader":"person"}],`
      + `"length":"short"},"has_ended":false,"seed":3330359800,"verdicts":[`
      + `{"seat":0,"sample":{"score":12,"version":0},"level":"basic"},`
      + `{"seat":0,"sample":{"score":16,"version":0},"level":"basic"}]}}`,
  )
  expect answers(tab) == [
    "I dont get fractions",
    "0.65 is longer so its bigger",
    "I went to a theater once and there was about 100",
    "1 really big bus",
    "432 cubes",
    "Yes because Sam is smart",
  ]
  end_early(tab, "round")
  tab.click("Pinpoint Advanced")
  expect tab.texts(css("h1")) == ["Ana Paper 1 of 8"]
}

test "a tab that's behind can't adopt or withdraw over a decision or a report that it hasn't shown" {
  set_time_limit(120s)
  tab = open_adopted_example()
  shown = saved_study(tab)
  tab.click("Raise the Basic cutoff")
  var later = List<Text?>()
  buttons = [
    "Adopt", "Withdraw", "Next round", "Start my turn", "Basic", "End early", "End the round",
    "Adopt",
  ]
  for button in buttons {
    wait(1s)
    tab.click(button)
    later.push(saved_study(tab))
  }

  for newer in later {
    for button in ["Adopt", "Withdraw"] {
      go_to(tab, shown)
      save_study(tab, newer, is_heard: false)
      tab.click(button)
      expect (button, saved_study(tab)) == (button, newer)
    }
  }
}

test "two tabs nudge apart, and both start again from what either adopts or withdraws" {
  tab = open_adopted_example()
  other = open_tab("/")
  tab.click("Raise the Basic cutoff")
  other.click("Lower the Advanced cutoff")
  expect nudges(tab) == [8, 16, 25]

  other.click("Adopt")
  expect nudges(tab) == [7, 16, 24]
  expect tab.screen() == other.screen()
  tab.click("Withdraw")
  expect nudges(other) == [7, 15, 25]
  expect tab.screen() == other.screen()
}

test "a study that was saved before there was adopting opens with nothing adopted, and can adopt" {
  tab = open_rough_example()
  tab.click("Pinpoint Basic")
  save_as_ended(tab)
  (shown, now) = (tab.screen(), saved_study(tab) else panic("the study was saved"))
  expect now.ends_with(`,"adoptions":[]}`)
  go_to(tab, now.replace(`,"adoptions":[]`, ""))
  tab.reload()
  expect tab.screen() == shown
  tab.click("Adopt")
  expect tab.is_visible("Round 1, Basic pinpointed: 7 · 15 · 25 adopted")
}
