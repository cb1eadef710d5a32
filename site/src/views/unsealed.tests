import test_tabs { css }
import ../testing/acting { give, open_with }
import ../testing/example_reports { open_worked_example }
import ../testing/screen { answers, mark }

with test_tabs

test "the disputed papers are listed with who said what" {
  tab = open_worked_example()
  expect tab.texts(css(".scored")) == ["Scored 8", "Scored 12", "Scored 15", "Scored 18"]
  tab.click("Scored 18")
  expect tab.texts(css("dialog .said li")) == ["Basic: Ben", "Proficient: Ana, Cy"]
  expect tab.is_visible("8 of 13, by score")
  tab.click("Next paper")
  expect tab.texts(css(".score")) == ["Score 20"]
  tab.press("escape")
  expect tab.count(css(".sheet")) == 0
}

test "a tile opens the very paper that was judged, and its marks add up to its score" {
  tab = open_with(["Ana"])
  give(tab, :basic, times: 11)
  (last_read, score) = (answers(tab), mark(tab))
  give(tab, :advanced)
  tab.click("Break the seals")
  expect tab.is_visible("No paper was given two different levels.")

  tab.click(css(".tile.level-advanced"))
  expect answers(tab) == last_read and tab.texts(css(".score")) == ["Score {score}"]
  marks = tab.texts(css(".mark b")).filter_map(text => text.cut('/').0.to_int())
  expect marks.size == 6 and marks.sum() == score
}

test "leafing through the marked papers stops at the first and the last" {
  tab = open_worked_example()
  tab.click("Leaf through every paper")
  expect tab.is_disabled("Previous paper")
  for _ in 0..12 { tab.click("Next paper") }
  expect tab.is_disabled("Next paper") and tab.texts(css(".score")) == ["Score 28"]
}

test "each excerpt is from the paper that it opens" {
  tab = open_worked_example()
  excerpts = tab.texts(css(".excerpt .answer"))
  for at, button in tab.texts(css(".scored")) {
    tab.click(button)
    expect answers(tab).has(excerpts[at])
    tab.click("Close")
  }
}

test "each excerpt shows the question that it answers" {
  tab = open_worked_example()
  (asked, excerpts) = (tab.texts(css(".excerpt .asked")), tab.texts(css(".excerpt .answer")))
  expect asked.size == 4
    and asked[2] == "A theater has 24 rows of 36 seats. How many seats is that?"
  for at, button in tab.texts(css(".scored")) {
    tab.click(button)
    place = answers(tab).find(excerpts[at]) else panic("the excerpt is from this paper")
    expect tab.texts(css(".sheet .prompt"))[place].contains(asked[at])
    tab.click("Close")
  }
}
