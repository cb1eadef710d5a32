import test_tabs { css, open_tab, wait }
import ../testing/acting { end_early, finish_anas_turn, give, open_with }
import ../testing/screen { answers, mark }

with test_tabs

test "after a turn of four papers, each simulated colleague takes theirs" {
  tab = open_tab("/")
  tab.click("Begin the round")
  give(tab, :basic, times: 3)
  expect tab.texts(css(".done")) == ["3/12", "0/12", "0/12", "0/12"]
  give(tab, :advanced)
  expect tab.texts(css(".done")) == ["4/12", "4/12", "4/12", "4/12"]
  expect tab.texts(css("h1")) == ["You Paper 5 of 12"]
  expect tab.texts(css(".count")) == ["3 so far", "1 so far"]
}

test "the first turn's papers really are from all over the scale" {
  tab = open_with(["Ana"])
  var scores = List<Int>()
  for _ in 0..4 {
    scores.push(mark(tab))
    give(tab, :basic)
  }

  scores.sort()
  expect scores[0] <= 6 < scores[1] <= 15 < scores[2] <= 24 < scores[3]
}

test "a double click, or a key that's held down, judges just one paper" {
  tab = open_with(["Ana"])
  wait(1s)
  tab.double_click("Basic")
  expect tab.texts(css(".done")) == ["1/12"]
  wait(1s)
  tab.key_down("3")
  wait(1s)
  tab.key_repeat("3")
  expect tab.texts(css(".done")) == ["2/12"]
  expect tab.texts(css(".level-proficient .count")) == ["1 so far"]
}

test "a press that comes as the round begins judges nothing" {
  tab = open_with(["Ana"])
  tab.click("Advanced")
  expect tab.texts(css(".done")) == ["0/12"]
}

test "between two people's turns, no paper or verdict shows and the keys do nothing" {
  tab = open_with(["Ana", "Ben"])
  tab.click("Start my turn")
  give(tab, :basic, times: 4)
  expect tab.texts(css("h1")) == ["Ben"]
  expect answers(tab).is_empty() and tab.count(css(".count")) == 0
  wait(1s)
  tab.press("1")
  expect tab.texts(css(".done")) == ["4/12", "0/12"]

  // Ana can still take back her last verdict, but Ben can't.
  expect tab.is_enabled("Take back")
  tab.click("Start my turn")
  expect tab.texts(css("h1")) == ["Ben Paper 1 of 12"] and tab.is_disabled("Take back")
  tab.press("ctrl+z")
  expect tab.texts(css(".done")) == ["4/12", "0/12"]
  give(tab, :advanced)
  expect tab.texts(css(".count")) == ["1 so far"]
}

test "taking back a verdict brings back its paper, even after the colleagues' turns" {
  tab = open_tab("/")
  tab.click("Begin the round")
  expect tab.is_disabled("Take back")
  give(tab, :basic, times: 3)
  fourth = answers(tab)
  give(tab, :advanced)
  tab.click("Take back")
  expect answers(tab) == fourth and tab.texts(css(".count")) == ["3 so far"]
  tab.press("ctrl+z")
  expect tab.texts(css(".done")) == ["2/12", "0/12", "0/12", "0/12"]
}

test "ending early asks first, and the keys judge nothing behind the question" {
  tab = open_with(["Ana"])
  give(tab, :basic)
  tab.click("End early")
  expect tab.has_text(css("dialog"), "That leaves 11 papers unread")
  wait(1s)
  tab.press("2")
  tab.press("escape")
  expect tab.texts(css(".done")) == ["1/12"]
  end_early(tab, "round")
  expect tab.count(css(".done")) == 0
}

test "every paper is sealed, and the last verdict can be taken back until the seals are broken" {
  tab = open_with(["Ana"])
  for _ in 0..12 {
    expect tab.texts(css(".score")) == ["Score sealed"] and tab.count(css(".mark")) == 0
    give(tab, :basic)
  }

  expect tab.texts(css("h1")) == ["All 12 verdicts are in"] and tab.is_enabled("Take back")
  tab.click("Break the seals")
  expect not tab.is_visible("Take back")
}

test "a turn that was started in a canceled round doesn't carry over to the next panel" {
  tab = open_with(["Ana", "Ben"])
  tab.click("Start my turn")
  tab.click("Cancel this round")
  tab.type("Name of panelist 1", "Cy")
  tab.click("Begin the round")
  expect tab.texts(css("h1")) == ["Cy"] and answers(tab).is_empty()
}

test "a turn's last verdict can still be taken back after a reload" {
  tab = finish_anas_turn()
  tab.reload()
  expect tab.is_enabled("Take back")
  tab.click("Take back")
  expect tab.texts(css("h1")) == ["Ana Paper 4 of 12"]
}
