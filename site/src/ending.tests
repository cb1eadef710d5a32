// If the panel has a person on it, no round or pinpointing ends without a person's verdict.
import test_tabs { BrowserTab, css, open_tab }
import ./testing/acting { end_early, give, open_with }
import ./testing/example_reports { open_adopted_example }
import ./testing/screen { cutoffs }

with test_tabs

fn ways_out(tab: BrowserTab) -> List<Text> {
  tab.texts(css(".room button")).filter(it => it == "End early" or it.starts_with("Cancel"))
}

test "Cancel is the way out until a person has a verdict, and End early from then on" {
  (begin, cancel) =
    each(("Next round", "Cancel this round"), ("Pinpoint Basic", "Cancel this pinpointing"))
  tab = open_adopted_example()
  before = tab.screen()
  for button in [begin, "Start my turn"] {
    tab.click(button)
    expect ways_out(tab) == [cancel]
  }

  give(tab, :basic)
  expect ways_out(tab) == ["End early"]
  tab.click("Take back")
  expect ways_out(tab) == [cancel]

  tab.click(cancel)
  expect tab.screen() == before and cutoffs(tab) == ["7", "16", "25"]
  expect tab.is_visible("Withdraw") and tab.is_visible("Pinpoint Basic")
}

test "the verdicts of simulated colleagues who sit ahead of the person don't offer End early" {
  tab = open_tab("/")
  tab.type("Kind of panelist 1", "Strict (simulated)")
  tab.type("Kind of panelist 3", "Person")
  tab.click("Begin the round")
  expect tab.texts(css(".done")) == ["4/12", "4/12", "0/12", "0/12"]
  expect ways_out(tab) == ["Cancel this round"]

  give(tab, :basic)
  end_early(tab, "round")
  tab.click("Pinpoint Proficient")
  expect tab.texts(css(".done")) == ["4/8", "4/8", "0/8", "0/8"]
  expect ways_out(tab) == ["Cancel this pinpointing"]
}

test "a question that's left open doesn't end a round whose only verdict has been taken back" {
  tab = open_with(["Ana"])
  give(tab, :basic)
  tab.click("End early")
  open_tab("/").click("Take back")
  tab.click("End the round")
  expect ways_out(tab) == ["Cancel this round"]
}

test "End early says how many papers are unread, and what that costs a round or a pinpointing" {
  tab = open_with(["Ana"])
  give(tab, :basic, times: 11)
  tab.click("End early")
  expect tab.has_text(
    css("dialog"),
    "That leaves 1 paper unread, so a boundary may be unsupported.",
  )
  for button in ["End the round", "Pinpoint Basic"] { tab.click(button) }
  give(tab, :basic, times: 2)
  tab.click("End early")
  expect tab.has_text(
    css("dialog"),
    "That leaves 6 papers unread, so some panelists will get no cutoff of their own.",
  )
}
