// The reports that the page tests start from.
import test_tabs { BrowserTab, open_tab }
import ./acting { Reading, pinpoint, proficient_if }
import ./saves { open_report }

// The figures that the tests expect of this round were worked out apart from the page's code, by
// the max-min formula. Its cutoffs are 8, 18 and 25.
pub fn open_worked_example() -> BrowserTab {
  open_report(
    ["Ana", "Ben", "Cy"],
    [
      (3, :below_basic), (12, :basic), (18, :proficient), (27, :advanced),   // Ana
      (5, :below_basic), (12, :below_basic), (18, :basic), (28, :advanced),  // Ben
      (3, :below_basic), (8, :basic), (18, :proficient), (27, :advanced),    // Cy
      (8, :below_basic), (15, :basic), (22, :proficient), (25, :advanced),   // Ana
      (15, :basic), (20, :basic), (22, :proficient), (25, :proficient),      // Ben
      (6, :below_basic), (13, :basic), (15, :proficient), (22, :advanced),   // Cy
    ],
  )
}

// Only Proficient has papers on both sides here, and its cutoff is 15.
pub fn open_thin_example() -> BrowserTab {
  open_report(["Ana", "Ben"], [(10, :basic), (20, :proficient)])
}

// The round that most of the pinpointing tests start from. Its cutoffs are 7, 15 and 25.
pub fn open_rough_example() -> BrowserTab {
  open_report(
    ["Ana", "Ben"],
    [
      (4, :below_basic), (11, :basic), (19, :proficient), (27, :advanced),  // Ana
      (5, :below_basic), (9, :basic), (23, :proficient), (26, :advanced),   // Ben
    ],
  )
}

// The rough example, with Proficient raised a point and adopted.
pub fn open_adopted_example() -> BrowserTab {
  tab = open_rough_example()
  for button in ["Raise the Proficient cutoff", "Adopt"] { tab.click(button) }

  tab
}

// This moves the rough example's Proficient from 15 to 17.
pub fn pinpoint_at_17(tab: BrowserTab) -> List<Reading> {
  pinpoint(
    tab,
    "Proficient",
    (name, score) => proficient_if(score == 18 or (name, score) == ("Ana", 17)),
  )
}

// Opens the report of the longest round that eight simulated colleagues can hold.
pub fn open_largest_report(name: fn(Int) -> Text) -> BrowserTab {
  tab = open_tab("/")
  for _ in 5..=8 { tab.click("Add a panelist") }
  for number in 1..=8 {
    tab.type("Name of panelist {number}", name(number))
    tab.type("Kind of panelist {number}", "Erratic (simulated)")
  }

  for button in ["32", "Begin the round", "Break the seals"] { tab.click(button) }

  tab
}
