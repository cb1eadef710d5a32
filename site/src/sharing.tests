// Browser tabs share one saved study. These tabs hear of each other's saves at once, unlike those
// in falling_behind.tests.
import test_tabs { BrowserTab, css, open_tab }
import ./testing/acting { end_after_one, finish_anas_turn, give, open_with }
import ./testing/example_reports { open_adopted_example, open_rough_example }
import ./testing/screen { answers, nudges }

with test_tabs

test "once the next person has started, no tab can take back the turn before theirs" {
  tab = finish_anas_turn()
  open_tab("/").click("Start my turn")
  expect tab.is_disabled("Take back")
}

type Step = start_turn | judge_one | judge_a_turn | take_back

// This tries to take back a verdict between turns, at the start of one, and in its middle.
const hesitant_turn: List<Step> = [
  :take_back, :judge_one, :start_turn, :take_back, :judge_one, :take_back, :judge_a_turn,
]

fn try_step(tab: BrowserTab, step: Step) {
  match step {
    :start_turn => if tab.is_visible("Start my turn") { tab.click("Start my turn") }
    :judge_one => if tab.is_enabled("Basic") { give(tab, :basic) }
    :judge_a_turn => while tab.is_enabled("Basic") { give(tab, :basic) }
    :take_back => tab.press("ctrl+z")
  }
}

test "all through a round, a tab shows just what another does, even after a reload" {
  set_time_limit(120s)
  tab = open_with(["Ana", "Ben"])
  other = open_tab("/")
  for step in List.filled(7, hesitant_turn).flatten() {
    try_step(tab, step)
    expect tab.screen() == other.screen()
    other.reload()
    expect tab.screen() == other.screen()
  }

  expect tab.is_visible("Break the seals")
}

test "two tabs nudge apart, and both start again from what either adopts or withdraws" {
  tab = open_adopted_example()
  other = open_tab("/")
  tab.click("Raise the Basic cutoff")
  other.click("Lower the Advanced cutoff")
  expect nudges(tab) == [8, 16, 25]

  other.click("Adopt")
  expect nudges(tab) == [7, 16, 24]
  expect tab.screen() == other.screen()
  tab.click("Withdraw")
  expect nudges(other) == [7, 15, 25]
  expect tab.screen() == other.screen()
}

test "a reload or a second tab shows the same paper, and both tabs' verdicts count" {
  tab = open_with(["Ana"])
  give(tab, :basic)
  waiting = answers(tab)
  tab.reload()
  other = open_tab("/")
  expect answers(tab) == waiting and answers(other) == waiting
  give(other, :advanced)
  give(tab, :advanced)
  expect other.texts(css(".count")) == ["1 so far", "2 so far"]
}

test "after a round has ended in either tab, both ask who is at the screen" {
  tab = open_with(["Ana", "Ben"])
  other = open_tab("/")
  tab.click("Start my turn")
  end_after_one(other)
  other.click("Next round")

  expect tab.is_visible("Start my turn") and other.is_visible("Start my turn")
}

test "the headline keeps the focus when another browser tab adopts or withdraws" {
  tab = open_rough_example()
  other = open_tab("/")
  for (button, labels) in [("Adopt", 1), ("Withdraw", 0)] {
    other.click(button)
    expect tab.count(css(".adopted")) == labels and tab.is_focused(css("h1"))
  }
}
