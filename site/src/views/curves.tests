import test_tabs { BrowserTab, css, role }
import ../testing/example_reports { open_thin_example, open_worked_example }
import ../testing/saves { open_report }

with test_tabs

// Reads back the percent that a drawn line has at each of these scores.
fn drawn(tab: BrowserTab, selector: Str, scores: [Int]) -> List<Int> {
  points = tab.attribute(css(selector), "points") else panic("a line has points")
  points.split(' ').list().filter_map(point => {
    (x, y) = point.cut(',')
    if scores.has(try x.to_int()) { 100 - try (try y).to_int() } else { none }
  })
}

test "each curve is drawn from its own boundary's fit, and is flagged at its cutoff" {
  tab = open_worked_example()
  expect drawn(tab, ".level-basic .whole", [6, 7, 8, 12, 13]) == [0, 25, 50, 50, 100]
  expect drawn(tab, ".level-proficient .whole", [13, 15, 17, 18, 21]) == [0, 33, 44, 50, 75]
  expect drawn(tab, ".level-advanced .whole", [20, 22, 25, 27]) == [0, 33, 50, 100]
  expect tab.texts(css(".flag")) == ["Basic 8", "Proficient 18", "Advanced 25"]
}

test "a pin sits on its curve" {
  tab = open_report(["Ana"], [(10, :basic), (15, :proficient)])
  expect tab.attribute(css(".pin"), "cy") == "40%"  // The curve is at 60% at the cutoff of 13.
}

test "one curve can be seen with its raw shares, and without a panelist" {
  tab = open_worked_example()
  tab.click(role(:tab, "Proficient"))
  expect tab.count(css(".whole")) == 1 and tab.count(css(".ring")) == 13

  // The seventh judged score is 15, in the middle of the scale, where one of three said Proficient.
  ring = css(".ring:nth-of-type(7)")
  expect tab.attribute(ring, "cx") == "50%" and tab.attribute(ring, "cy") == "67%"

  tab.type("Leave out a panelist", "Compare without Ben")
  expect drawn(tab, ".without", [13, 14, 15, 18]) == [0, 25, 50, 100]
  tab.type("Leave out a panelist", "The whole panel")
  expect tab.count(css(".without")) == 0
}

test "every verdict has a tile under its score" {
  tab = open_worked_example()
  expect tab.count(css(".tile")) == 24
  expect tab.count(css("[data-score='18'] .tile.level-proficient")) == 2
  expect tab.attribute(css("[data-score='18'] .tile.level-basic"), "data-tip") == "Ben said Basic"
}

test "nothing is drawn where nobody looked, and a placeholder has no flag" {
  tab = open_thin_example()
  expect drawn(tab, ".level-proficient .whole", [9, 10, 20, 21]) == [0, 100]
  expect tab.texts(css(".flag")) == ["Proficient 15"]
  expect tab.attribute(css(".pin"), "cx") == "50%"
}
