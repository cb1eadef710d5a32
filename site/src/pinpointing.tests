// Pinpointing a boundary, from its card to its report.
import test_tabs { BrowserTab, css, open_tab, role }
import ./testing/acting { Reading, end_after_one, give, pinpoint, proficient_if }
import ./testing/example_reports { open_rough_example, pinpoint_at_17 }
import ./testing/saves { open_report }
import ./testing/screen { answers, cutoffs, download, nudges, panelist_rows, report_tabs }

with test_tabs

fn offers(tab: BrowserTab) -> List<Text> { tab.texts(css(".offer")) }

fn read_by(readings: [Reading], name: Str) -> List<Reading> {
  readings.filter(it => it.name == name).sorted_by(it => it.score)
}

// Everyone has read the same eight papers, and these are their scores.
fn expect_eight_from(readings: [Reading], lowest: Int) {
  anas = read_by(readings, "Ana")
  expect anas.map(it => Int(it.score)) == List.filled_by(8, at => lowest + at)
  for reading in readings {
    expect read_by(readings, reading.name).map(it => it.words) == anas.map(it => it.words)
  }
}

test "everyone reads the same eight papers, and the new report adds them to the round" {
  tab = open_rough_example()
  first = download(tab)
  readings = pinpoint_at_17(tab)
  expect readings.chunks(4).map(turn => turn.map(it => it.name).join(""))
    == ["Ana", "Ben", "Ana", "Ben"].map(name => name.repeat(4))
  expect_eight_from(readings, 11)

  expect report_tabs(tab) == ["Round 1: 7 · 15 · 25", "Round 1, Proficient pinpointed: 7 · 17 · 25"]
  expect tab.is_visible("2 panelists · 24 verdicts") and cutoffs(tab) == ["7", "17", "25"]
  expect tab.texts(css("h1")) == ["Passing begins at 17 out of 30."]
  expect tab.is_visible("31,830 of 61,400 students (51.8%) would be Proficient or Advanced.")
  expect panelist_rows(tab).map(row => row.split_text(" | ")[2..5].join(" | "))
    == ["7 | 18 +1 | 25", "8 +1 | 17 | 23 −2"]

  // Ana had judged a paper that scored 11, and the new one goes by another version.
  file = download(tab)
  lines = file.lines()
  expect file.name == "round-1-pinpointing-1-verdicts.csv"
  expect lines.map(it => it.pinpointing) == List.filled(8, some(0)) + List.filled(16, some(1))
  expect lines.filter(it => it.score == 11).map(it => it.version) == [1, 2, 2]

  tab.click(role(:tab, "Round 1: 7 · 15 · 25"))
  expect tab.texts(css("h1")) == ["Passing begins at 15 out of 30."]
  expect nudges(tab) == [7, 15, 25]
  expect offers(tab).is_empty() and download(tab) == first
}

test "a boundary can be pinpointed twice in a round, and the next round starts afresh" {
  set_time_limit(120s)
  tab = open_rough_example()
  first = pinpoint_at_17(tab)
  second = pinpoint(tab, "Proficient", (name, _) => proficient_if(name == "Ana"))
  expect_eight_from(second, 13)
  expect not second.any(reading => first.any(it => it.words == reading.words))
  expect tab.is_visible("2 panelists · 40 verdicts") and cutoffs(tab)[1] == "17"
  expect offers(tab) == [
    "Pinpoint",
    "Proficient has been pinpointed twice, which is the most for one round.",
    "Pinpoint",
  ]

  expect_eight_from(
    pinpoint(tab, "Basic", (_, it) => if it < 7 { :below_basic } else { :basic }),
    3,
  )
  tab.click("Next round")
  end_after_one(tab)
  expect report_tabs(tab) == [
    "Round 1: 7 · 15 · 25",
    "Round 1, Proficient pinpointed: 7 · 17 · 25",
    "Round 1, Proficient pinpointed again: 7 · 17 · 25",
    "Round 1, Basic pinpointed: 7 · 17 · 25",
    "Round 2: ? · ? · ?",
  ]
  expect tab.is_visible("2 panelists · 1 verdict") and download(tab).name == "round-2-verdicts.csv"
  expect offers(tab) == ["Pinpoint", "Pinpoint", "Pinpoint"]
}

test "a pinpointing has nothing to take back at first, outlasts a reload, and can end early" {
  tab = open_rough_example()
  tab.click("Pinpoint Advanced")
  expect tab.is_visible("Pinpointing Advanced") and tab.is_disabled("Take back")
  tab.click("Start my turn")
  tab.press("ctrl+z")
  expect tab.texts(css("h1")) == ["Ana Paper 1 of 8"] and tab.is_disabled("Take back")
  give(tab, :advanced, times: 3)
  fourth = answers(tab)
  tab.reload()
  expect answers(tab) == fourth and tab.texts(css(".done")) == ["3/8", "0/8"]
  expect tab.is_visible("Pinpointing Advanced") and not tab.is_visible("Cancel this pinpointing")

  tab.click("End early")
  expect tab.has_text(css("dialog"), "That leaves 13 papers unread")
  tab.click("End the pinpointing")
  expect tab.is_visible("2 panelists · 11 verdicts")
}

test "a canceled pinpointing leaves the report as it was, and isn't one of the two" {
  tab = open_rough_example()
  before = tab.screen()
  for _ in 0..2 {
    for button in ["Pinpoint Basic", "Cancel this pinpointing"] { tab.click(button) }
  }

  expect tab.screen() == before and report_tabs(tab).is_empty()
  for _ in 0..2 {
    tab.click("Pinpoint Basic")
    end_after_one(tab)
  }

  expect offers(tab)[0] == "Basic has been pinpointed twice, which is the most for one round."
}

test "at the ends of the scale, the eight papers slide together" {
  (boundary, lowest) = each(("Basic", 0), ("Proficient", 23), ("Advanced", 23))
  tab = open_report(["Ana"], [(27, :basic), (29, :basic), (30, :proficient)])
  expect_eight_from(pinpoint(tab, boundary, (_, _) => :basic), lowest)
}

test "a simulated panel's pinpointing is judged at once, and is counted within its own round" {
  set_time_limit(120s)
  tab = open_tab("/")
  tab.click("Or see a simulated panel's report")
  before = tab.screen()
  tab.click("Pinpoint Basic")
  expect tab.is_visible("All 40 verdicts are in") and tab.is_visible("Break the seals")
  expect not tab.is_visible("End early")
  tab.click("Cancel this pinpointing")
  expect tab.screen() == before

  for begin in ["Next round", "Pinpoint Advanced", "Pinpoint Basic"] {
    for button in [begin, "Break the seals"] { tab.click(button) }
  }

  expect tab.is_visible("5 panelists · 180 verdicts, 180 simulated")
  expect download(tab).name == "round-2-pinpointing-2-verdicts.csv"
}
