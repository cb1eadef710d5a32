import test_tabs { css, open_tab, role }
import ../testing/acting { end_early, give, open_with }
import ../testing/example_reports { open_worked_example }
import ../testing/saves { open_report, save_as_ended }
import ../testing/screen { Line, cutoffs, download, nudges }

with test_tabs

test "another round hides every score until it ends, and then both reports can be read" {
  tab = open_worked_example()
  tab.click("Next round")
  tab.click("Start my turn")
  expect tab.texts(css(".done")) == ["0/12", "0/12", "0/12"]
  expect tab.count(css(".cutoff")) == 0 and tab.texts(css(".score")) == ["Score sealed"]

  give(tab, :basic)
  end_early(tab, "round")
  expect tab.attribute(role(:tab, "Round 2: ? · ? · ?"), "aria-selected") == "true"
  expect tab.is_visible("3 panelists · 1 verdict")
  expect download(tab).lines().size == 1
  tab.click(role(:tab, "Round 1: 8 · 18 · 25"))
  expect nudges(tab) == [8, 18, 25]
  expect tab.is_focused(role(:tab, "Round 1: 8 · 18 · 25"))
}

test "a new panel erases people's verdicts only after asking" {
  tab = open_worked_example()
  tab.click("New panel")
  tab.press("escape")
  expect cutoffs(tab) == ["8", "18", "25"]
  tab.click("New panel")
  tab.click("Erase them")
  tab.reload()
  expect tab.is_visible("Seat the panel")
}

test "the simulated panel's report says that it's simulated, and leaves the form as it was" {
  tab = open_tab("/")
  tab.type("Name of panelist 1", "Ana")
  tab.click("Or see a simulated panel's report")
  expect tab.is_visible("5 panelists · 100 verdicts, 100 simulated")
  tab.click("New panel")
  expect tab.value("Name of panelist 1") == "Ana"
}

test "the download has every verdict" {
  file = download(open_worked_example())
  lines = file.lines()
  expect file.name == "round-1-verdicts.csv" and lines.size == 24
  expect lines[6] == Line { name: "Ben", score: 18, version: 1, verdict: "Basic" }
}

test "a round that was begun by mistake can be canceled, until a person has judged a paper" {
  tab = open_worked_example()
  tab.click("Next round")
  tab.click("Cancel this round")
  expect cutoffs(tab) == ["8", "18", "25"]
  expect not tab.is_visible("Round 1: 8 · 18 · 25")

  tab.click("Next round")
  tab.click("Start my turn")
  give(tab, :basic)
  expect not tab.is_visible("Cancel this round")
}

test "every round keeps its place, its report and its own download" {
  tab = open_with(["Ana"])
  for number in 1..=4 {
    if number > 1 { tab.click("Next round") }
    give(tab, :basic, times: number)
    end_early(tab, "round")
  }

  tab.reload()
  for number in 1..=4 {
    tab.click(role(:tab, "Round {number}: ? · ? · ?"))
    expect tab.count(css(".tile")) == number
    file = download(tab)
    expect file.name == "round-{number}-verdicts.csv" and file.lines().size == number
  }
}

test "a new panel asks first even if a person's verdicts are outnumbered, or in an earlier round" {
  tab = open_tab("/")
  tab.click("Begin the round")
  give(tab, :basic, times: 4)
  end_early(tab, "round")
  tab.click("New panel")
  expect tab.is_visible("Erase them")

  tab.press("escape")
  tab.click("Next round")
  save_as_ended(tab)
  tab.click("New panel")
  expect tab.is_visible("Erase them")
}

test "the download quotes a name with commas or quotes, and keeps one from running as a formula" {
  tab = open_report(
    ["=1+1", `Li, "Ana"`],
    [(4, :below_basic), (11, :basic), (19, :proficient), (27, :advanced), (5, :below_basic)],
  )
  rows = download(tab).text.lines().map(row => Text(row))
  expect rows.size == 6 and rows[1] == `"'=1+1","Person","4","1","Below Basic"`
  expect rows[5] == `"Li, ""Ana""",Person,5,1,Below Basic`
}
