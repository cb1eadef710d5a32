import test_tabs { css, role, wait }
import ../rules/levels { Level }
import ../testing/example_reports { open_worked_example }
import ../testing/saves { open_report }
import ../testing/screen { cutoffs, nudges }

with test_tabs

test "each level shows its scores, its students and its bars" {
  tab = open_worked_example()
  expect tab.texts(css(".total h3"))
    == ["Below Basic 0–7", "Basic 8–17", "Proficient 18–24", "Advanced 25–30"]
  expect tab.texts(css(".total .count"))
    == ["5,378 8.8%", "27,615 45.0%", "21,330 34.7%", "7,077 11.5%"]
  expect Level.all.map(level => tab.count(css(".bar.level-{level.name}"))) == [8, 10, 7, 6]
  expect tab.attribute(css(".bar:nth-child(6)"), "data-tip") == "955 students scored 5"
  expect tab.attribute(css(".bar:nth-child(6)"), "style")?.contains("27%") == true
  expect tab.count(css(".bar.unsupported")) == 0
}

test "nudging a cutoff moves students, never passes a neighbor, and leaves the proposal alone" {
  tab = open_worked_example()
  tab.click("Lower the Proficient cutoff")
  expect tab.texts(css(".level-basic .note")) == ["3,423 fewer than proposed."]
  expect tab.texts(css(".level-proficient .count")) == ["24,753 40.3%"]
  expect tab.count(css(".bar.level-proficient")) == 8

  for _ in 0..7 { tab.click("Raise the Proficient cutoff") }
  expect nudges(tab) == [8, 24, 25]
  expect tab.is_disabled("Raise the Proficient cutoff")
    and tab.is_disabled("Lower the Advanced cutoff")
  expect cutoffs(tab) == ["8", "18", "25"]

  tab.click("Back to the proposal")
  expect nudges(tab) == [8, 18, 25]
}

test "a count that rests on a placeholder says so" {
  tab = open_report(["Ana"], [(0, :below_basic), (10, :basic), (20, :proficient)])
  expect Level.all.map(level => tab.has_text(css(".total.level-{level.name}"), "unsupported"))
    == [false, false, true, true]
  expect tab.count(css(".bar.unsupported")) == 16
}

test "the keyboard can find out how many students have a score" {
  tab = open_worked_example()
  tab.press_in("Lower the Basic cutoff", "shift+tab")
  for _ in 0..5 { tab.press("right") }
  wait(1s)
  expect tab.texts(role(:tooltip)) == ["955 students scored 5"]
}
