import test_tabs { css, open_tab, wait }
import ./acting { answers, give, mark, open_with }

with test_tabs

test "after a turn of four papers, each simulated colleague takes theirs" {
  tab = open_tab("/")
  tab.click("Begin the round")
  give(tab, :basic, times: 3)
  expect tab.texts(css(".done")) == ["3/12", "0/12", "0/12", "0/12"]
  give(tab, :advanced)
  expect tab.texts(css(".done")) == ["4/12", "4/12", "4/12", "4/12"]
  expect tab.texts(css("h1")) == ["You Paper 5 of 12"]
  expect tab.texts(css(".count")) == ["3 so far", "1 so far"]
}

test "the first turn's papers really are from all over the scale" {
  tab = open_with(["Ana"])
  var scores = List<Int>()
  for _ in 0..4 {
    scores.push(mark(tab))
    give(tab, :basic)
  }

  scores.sort()
  expect scores[0] <= 6 < scores[1] <= 15 < scores[2] <= 24 < scores[3]
}

test "a double click, or a key that's held down, judges just one paper" {
  tab = open_with(["Ana"])
  wait(1s)
  tab.double_click("Basic")
  expect tab.texts(css(".done")) == ["1/12"]
  wait(1s)
  tab.key_down("3")
  wait(1s)
  tab.key_repeat("3")
  expect tab.texts(css(".done")) == ["2/12"]
  expect tab.texts(css(".level-proficient .count")) == ["1 so far"]
}

test "a reload or a second tab shows the same paper, and both tabs' verdicts count" {
  tab = open_with(["Ana"])
  give(tab, :basic)
  waiting = answers(tab)
  tab.reload()
  other = open_tab("/")
  expect answers(tab) == waiting and answers(other) == waiting
  give(other, :advanced)
  give(tab, :advanced)
  expect other.texts(css(".count")) == ["1 so far", "2 so far"]
}
