import test_tabs { BrowserTab, css }
import ./acting { open_thin_example, open_worked_example }

with test_tabs

fn rows(tab: BrowserTab) -> List<Text> {
  tab.texts(css(".panelists tbody tr > *")).chunks(6).map(cells => cells.join(" | "))
}

test "each row has the cutoffs without one panelist, and the students that they move" {
  expect rows(open_worked_example()) == [
    "Ana | 7 the same, 1 lower | 8 | 21 +3 | 26 +1 | 12,198",
    "Ben | 4 the same, 4 lower | 8 | 15 −3 | 22 −3 | 18,166",
    "Cy | 6 the same, 2 higher | 12 +4 | 21 +3 | 25 | 18,740",
  ]
}

test "no shift is measured to a placeholder" {
  expect rows(open_thin_example()) == [
    "Ana | 2 the same | Unsupported | Unsupported | Unsupported | Can't tell",
    "Ben | None given | Unsupported | 15 | Unsupported | 0",
  ]
}
