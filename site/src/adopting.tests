// Adopting the final cutoffs, and withdrawing them. The rough example proposes 7, 15 and 25.
import test_tabs { BrowserTab, css }
import ./views/acting { open_adopted_example, open_rough_example }

with test_tabs

fn nudges(tab: BrowserTab) -> Text { tab.texts(css("output")).join(" ").replace("from ", "") }

test "a nudge that isn't adopted is gone after a reload, and the totals go by the proposal" {
  tab = open_adopted_example()
  expect tab.is_visible("These are the adopted cutoffs.") and tab.is_focused("Adopt")
  tab.click("Raise the Basic cutoff")
  expect nudges(tab) == "8 16 25" and tab.is_visible("These aren't the adopted cutoffs.")
  tab.click("Back to the adopted cutoffs")
  expect nudges(tab) == "7 16 25"

  tab.click("Raise the Basic cutoff")
  tab.reload()
  expect nudges(tab) == "7 16 25"
  expect tab.texts(css(".total.level-basic :is(.count, .note)"))
    == ["22,309 36.3%", "3,277 more than proposed."]
}

test "adopting again replaces all three, and withdrawing puts the report back as it was" {
  tab = open_rough_example()
  before = tab.screen()
  for button in ["Raise the Proficient cutoff", "Adopt", "Raise the Basic cutoff"] {
    tab.click(button)
  }

  for level in ["Proficient", "Proficient", "Advanced"] { tab.click("Lower the {level} cutoff") }
  tab.click("Adopt")
  tab.reload()
  expect nudges(tab) == "8 14 24"
  expect tab.texts(css(".total .count"))
    == ["5,378 8.8%", "14,400 23.5%", "32,115 52.3%", "9,507 15.5%"]

  tab.click("Withdraw")
  expect tab.screen() == before and not tab.is_visible("Withdraw") and tab.is_focused("Adopt")
  tab.reload()
  expect tab.screen() == before
}

test "an adoption outlasts a canceled round or pinpointing, and can still be withdrawn" {
  (begin, cancel) =
    each(("Next round", "Cancel this round"), ("Pinpoint Basic", "Cancel this pinpointing"))
  tab = open_adopted_example()
  before = tab.screen()
  for button in [begin, cancel] { tab.click(button) }
  expect tab.screen() == before and nudges(tab) == "7 16 25"
  tab.click("Withdraw")
  expect nudges(tab) == "7 15 25"
}
