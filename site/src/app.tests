import test_tabs { css, open_tab, wait }
import ./views/acting { open_report }

with test_tabs

test "every screen fits a phone" {
  set_time_limit(120s)
  tab = open_tab("/")
  tab.resize(360, 740)
  tab.type("Name of panelist 1", "W".repeat(24))
  for button in ["Begin the round", "Basic", "End early", "End the round", "New panel"] {
    wait(1s)
    expect not tab.overflows_horizontally(css("html"))
    tab.click(button)
  }
}

test "the flags of neighboring cutoffs don't overlap" {
  set_time_limit(120s)
  tab = open_report(["Ana"], [(10, :below_basic), (20, :advanced)])
  [first, second, third] = tab.bounding_boxes(css(".flag")) else panic("there are three flags")
  expect not first.overlaps(second) and not second.overlaps(third)
}
