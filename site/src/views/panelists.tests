import test_tabs { css }
import ../testing/example_reports { open_rough_example, open_thin_example, open_worked_example }
import ../testing/screen { cutoffs, panelist_rows }

with test_tabs

// The worked example's rows.
const ana = "Ana | 7 the same, 1 lower | 8 | 21 +3 | 26 +1 | 12,198"
const ben = "Ben | 4 the same, 4 lower | 8 | 15 −3 | 22 −3 | 18,166"
const cy = "Cy | 6 the same, 2 higher | 12 +4 | 21 +3 | 25 | 18,740"

test "a panelist's row has the cutoffs without them, and the students that they move" {
  expect panelist_rows(open_worked_example()) == [ana, ben, cy]
}

test "each panelist's row keeps its own figures, however the table is sorted" {
  tab = open_worked_example()
  for _ in 0..2 {
    tab.click(css(".panelists th button", text: "Students moved"))
  }

  expect panelist_rows(tab) == [cy, ben, ana]
  tab.click(css(".panelists th button", text: "Verdicts vs. cutoffs"))
  expect panelist_rows(tab) == [ben, ana, cy]
  tab.click(css(".panelists th button", text: "Advanced"))
  expect panelist_rows(tab) == [ben, cy, ana]
}

test "a panelist's row measures no shift to a placeholder" {
  expect panelist_rows(open_thin_example()) == [
    "Ana | 2 the same | Unsupported | Unsupported | Unsupported | Can't tell",
    "Ben | None given | Unsupported | 15 | Unsupported | 0",
  ]
}

test "a cutoff loses its support without the panelist who judged its near papers" {
  tab = open_rough_example()
  expect cutoffs(tab) == ["7", "15", "25"]
  expect tab.has_text(css(".finding.level-proficient"), "Loses its support without Ana.")
  expect panelist_rows(tab) == [
    "Ana | 4 the same | 7 | Unsupported | 25 | Can't tell",
    "Ben | 4 the same | 8 +1 | 15 | 23 −2 | 6,631",
  ]
}
