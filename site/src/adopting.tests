// Adopting the final cutoffs, and withdrawing them. The rough example proposes 7, 15 and 25.
import test_tabs { BrowserTab, css, open_tab, role }
import ./testing/acting { end_after_one }
import ./testing/example_reports { open_adopted_example, open_rough_example, pinpoint_at_17 }
import ./testing/saves { open_report, save_as_ended }
import ./testing/screen { cutoffs, download, headline, nudges, report_tabs }

with test_tabs

fn proposals(tab: BrowserTab) -> List<Text> { tab.texts(css(".finding h3")) }

const same = "The proposal was the same"

const adopted_at_16: List<Text> = [
  "Adopted",
  "Passing begins at 16 out of 30.",
  "35,201 of 61,400 students (57.3%) would be Proficient or Advanced.",
]

// What the report says of the verdicts alone, and its download.
fn evidence(tab: BrowserTab) -> List<Text> {
  file = download(tab)
  tab.texts(css(".finding p:not(.cutoff, .why-unsupported), .pinpointed, .chart, .panelists"))
    + [file.name, file.text]
}

test "a report leads with its adopted cutoffs, after a reload, in another browser tab and in print" {
  set_time_limit(120s)
  tab = open_rough_example()
  other = open_tab("/")
  before = evidence(tab)
  for button in ["Raise the Proficient cutoff", "Adopt"] { tab.click(button) }
  expect evidence(tab) == before and tab.texts(css(".flag"))[1] == "Proficient 15"
  expect headline(tab) == adopted_at_16 and cutoffs(tab) == ["7", "16", "25"]
  expect proposals(tab) == [same, "The proposal was 15", same]

  shown = tab.screen()
  tab.reload()
  expect tab.screen() == shown and other.screen() == shown

  tab.set_printing(true)
  expect adopted_at_16.all(line => tab.is_visible(line)) and cutoffs(tab) == ["7", "16", "25"]
  expect tab.is_visible("The proposal was 15")
  expect not tab.is_visible("Adopt") and not tab.is_visible("Withdraw")
}

test "the proposal can be adopted as it is, and then no card gives a second cutoff" {
  tab = open_rough_example()
  tab.click("Adopt")
  expect headline(tab)[..2] == ["Adopted", "Passing begins at 15 out of 30."]
  expect cutoffs(tab) == ["7", "15", "25"] and proposals(tab) == [same, same, same]
}

test "a placeholder can be adopted, but its boundary is still reported as unsupported" {
  tab = open_report(["Ana"], [(0, :below_basic), (30, :advanced)])
  [_, reason] = headline(tab) else panic("there is one line under the headline")
  before = evidence(tab)
  for button in ["Raise the Advanced cutoff", "Adopt"] { tab.click(button) }
  expect headline(tab) == [
    "Adopted",
    "Passing begins at 15 out of 30.",
    "38,478 of 61,400 students (62.7%) would be Proficient or Advanced.",
    "15 is unsupported, since the verdicts support no proposal for Proficient.",
    "The proposal is unsupported. {reason}",
  ]
  expect cutoffs(tab) == ["14", "15", "17"] and evidence(tab) == before
  expect proposals(tab) == List.filled(3, Text("The proposal is unsupported"))
  expect tab.texts(css(".total .note"))
    == ["", "", "3,371 more than proposed. ", "3,371 fewer than proposed. "].map(
      change => "{change}Rests on an unsupported boundary."
    )
}

test "if the proposal had to move for the end of the scale, the headline says that of the proposal" {
  tab = open_report(["Ana"], [(20, :below_basic), (27, :basic), (29, :basic), (30, :proficient)])
  for button in ["Lower the Proficient cutoff", "Adopt"] { tab.click(button) }
  expect headline(tab)[1..] == [
    "Passing begins at 28 out of 30.",
    "1,845 of 61,400 students (3.0%) would be Proficient or Advanced.",
    "The proposal was 29. The verdicts point to 30, but that would leave a level with no scores.",
  ]
}

test "a nudge that isn't adopted is gone after a reload, and the totals go by the proposal" {
  tab = open_adopted_example()
  expect tab.is_visible("These are the adopted cutoffs.") and tab.is_focused("Adopt")
  tab.click("Raise the Basic cutoff")
  expect nudges(tab) == [8, 16, 25] and tab.is_visible("These aren't the adopted cutoffs.")
  expect cutoffs(tab) == ["7", "16", "25"] and headline(tab) == adopted_at_16
  tab.click("Back to the adopted cutoffs")
  expect nudges(tab) == [7, 16, 25]

  tab.click("Raise the Basic cutoff")
  tab.reload()
  expect nudges(tab) == [7, 16, 25]
  expect tab.texts(css(".total.level-basic :is(.count, .note)"))
    == ["22,309 36.3%", "3,277 more than proposed."]
}

test "adopting again replaces all three, and withdrawing puts the report back as it was" {
  tab = open_rough_example()
  before = tab.screen()
  for button in ["Raise the Proficient cutoff", "Adopt", "Raise the Basic cutoff"] {
    tab.click(button)
  }

  for level in ["Proficient", "Proficient", "Advanced"] { tab.click("Lower the {level} cutoff") }
  tab.click("Adopt")
  tab.reload()
  expect nudges(tab) == [8, 14, 24] and cutoffs(tab) == ["8", "14", "24"]
  expect proposals(tab) == ["The proposal was 7", "The proposal was 15", "The proposal was 25"]
  expect headline(tab)[1..] == [
    "Passing begins at 14 out of 30.",
    "41,622 of 61,400 students (67.8%) would be Proficient or Advanced.",
  ]
  expect tab.texts(css(".total .count"))
    == ["5,378 8.8%", "14,400 23.5%", "32,115 52.3%", "9,507 15.5%"]

  tab.click("Withdraw")
  expect tab.screen() == before and not tab.is_visible("Withdraw") and tab.is_focused("Adopt")
  expect headline(tab) == [
    "Passing begins at 15 out of 30.",
    "38,478 of 61,400 students (62.7%) would be Proficient or Advanced.",
  ]
  tab.reload()
  expect tab.screen() == before
}

test "an adoption outlasts a canceled round or pinpointing, and can still be withdrawn" {
  (begin, cancel) =
    each(("Next round", "Cancel this round"), ("Pinpoint Basic", "Cancel this pinpointing"))
  tab = open_adopted_example()
  before = tab.screen()
  for button in [begin, cancel] { tab.click(button) }
  expect tab.screen() == before and cutoffs(tab) == ["7", "16", "25"]
  tab.click("Withdraw")
  expect cutoffs(tab) == ["7", "15", "25"] and nudges(tab) == [7, 15, 25]
}

test "a pinpointing goes by the proposal, and the earlier report keeps its adoption" {
  tab = open_adopted_example()
  scores = pinpoint_at_17(tab).map(it => Int(it.score))
  expect (scores.min(), scores.max()) == (some(11), some(18))
  expect headline(tab)[0] == "Passing begins at 17 out of 30." and nudges(tab) == [7, 17, 25]
  expect tab.has_text(css(".pinpointed"), "Proficient stood at 15 before")
  expect tab.is_visible("Adopt") and not tab.is_visible("Withdraw")
  first = "Round 1: 7 · 16 · 25 adopted"
  expect report_tabs(tab) == [first, "Round 1, Proficient pinpointed: 7 · 17 · 25"]

  tab.click(role(:tab, first))
  expect headline(tab) == adopted_at_16 and nudges(tab) == [7, 16, 25]
  expect not tab.is_visible("Adopt") and not tab.is_visible("Withdraw")
}

test "adopting or withdrawing on the latest report leaves its evidence and the others alone" {
  set_time_limit(120s)
  tab = open_adopted_example()
  for button in ["Next round", "Pinpoint Basic"] {
    tab.click(button)
    end_after_one(tab, level: :below_basic)
  }

  before = evidence(tab)
  earlier = ["Round 1: 7 · 16 · 25 adopted", "Round 2: ? · ? · ?"]
  tab.click("Lower the Basic cutoff")
  for (button, latest) in [("Adopt", "27? · 29? · 30? adopted"), ("Withdraw", "? · ? · ?")] {
    tab.click(button)
    expect report_tabs(tab) == [earlier[0], earlier[1], "Round 2, Basic pinpointed: {latest}"]
    expect evidence(tab) == before
  }
}

test "a new panel asks before it erases an adoption, even an earlier one by simulated colleagues" {
  set_time_limit(120s)
  tab = open_tab("/")
  example = "Or see a simulated panel's report"
  for button in [example, "Adopt", "Next round", "Break the seals", "New panel"] {
    tab.click(button)
  }

  tab.press("escape")
  expect report_tabs(tab)[0].ends_with("adopted")
  for button in ["New panel", "Erase them", example] { tab.click(button) }
  expect tab.is_visible("Adopt") and not tab.is_visible("Adopted")
}

test "the report's tab with the longest label still ends in adopted on a phone" {
  set_time_limit(120s)
  tab = open_rough_example()
  for _ in 0..2 {
    tab.click("Pinpoint Advanced")
    save_as_ended(tab)
    tab.click("Adopt")
  }

  tab.resize(360, 740)
  expect report_tabs(tab)[2] == "Round 1, Advanced pinpointed again: 7 · 15 · 25 adopted"
  expect not tab.overflows_horizontally(css("[aria-label='Rounds']"))
  expect not tab.overflows_horizontally(css("html"))
}

test "an adoption's headline gives its students, then why it's unsupported, then the proposal" {
  tab = open_report(["Ana"], [(27, :basic), (29, :basic), (30, :proficient)])
  for _ in 0..2 { tab.click("Lower the Proficient cutoff") }
  tab.click("Adopt")
  expect headline(tab) == [
    "Adopted",
    "Passing begins at 27 out of 30.",
    "3,218 of 61,400 students (5.2%) would be Proficient or Advanced.",
    "27 is unsupported, since no paper within 5 points under it was judged to fall short of Proficient.",
    "The proposal was 29. The verdicts point to 30, but that would leave a level with no scores.",
  ]
}
