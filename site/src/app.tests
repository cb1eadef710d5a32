import test_tabs { css, open_tab, wait }
import ./rules/levels { Level }
import ./testing/acting { give }
import ./testing/example_reports { open_worked_example }
import ./testing/saves { open_report }

with test_tabs

test "every screen fits a phone" {
  set_time_limit(120s)
  tab = open_tab("/")
  tab.resize(360, 740)
  tab.type("Name of panelist 1", "W".repeat(24))
  for button in ["Begin the round", "Basic", "End early", "End the round", "New panel"] {
    wait(1s)
    expect not tab.overflows_horizontally(css("html"))
    tab.click(button)
  }
}

test "the flags of neighboring cutoffs don't overlap" {
  set_time_limit(120s)
  tab = open_report(["Ana"], [(11, :below_basic), (19, :advanced)])
  [first, second, third] = tab.bounding_boxes(css(".flag")) else panic("there are three flags")
  expect not first.overlaps(second) and not second.overlaps(third)
}

// A tile's tip is left out, since the viewer says the same of every paper.
test "Tab and the arrows reach every tooltip in the report" {
  tab = open_worked_example()
  focused = css("[data-tip]:focus")
  var reached = Set<Text?>()
  for _ in 0..40 {
    tab.press("tab")
    while tab.count(focused) > 0 and reached.add(tab.attribute(focused, "data-tip")) {
      tab.press("right")
    }
  }

  expect reached.size == tab.count(css("[data-tip]:not(.tile)")) and reached.size > 0
}

test "the largest round runs to its end" {
  tab = open_tab("/")
  tab.type("Kind of panelist 1", "Erratic (simulated)")
  for number in 5..=8 {
    tab.click("Add a panelist")
    tab.type("Name of panelist {number}", "Guest {number}")
    tab.type("Kind of panelist {number}", "Moderate (simulated)")
  }

  tab.click("32")
  tab.click("Begin the round")
  tab.click("Break the seals")
  expect tab.count(css(".tile")) == 256
}

test "random use never breaks the page, or shows a score beside a sealed paper" {
  set_time_limit(120s)
  tab = open_tab("/")
  tab.click(each("Add a panelist", "Begin the round", "Or see a simulated panel's report"))
  always(
    () => tab.count(css(".room")) == 0 or tab.count(css(".mark, .cutoff, .score strong")) == 0,
    () => tab.run_random_steps(60),
  )
}

test "README.md's round goes as it says" {
  tab = open_tab("/")
  tab.click("Begin the round")
  expect tab.texts(css("h1")) == ["You Paper 1 of 12"]
  for level in Level.all { give(tab, level, times: 3) }
  expect tab.is_visible("All 48 verdicts are in")
  tab.click("Break the seals")
  expect tab.is_visible("4 panelists · 48 verdicts, 36 simulated")
  for button in ["Pinpoint Basic", "Next round", "Adopt"] { expect tab.is_enabled(button) }
}
