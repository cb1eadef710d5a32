// Helpers with which the page tests act as panelists.
import json
import test_tabs { BrowserTab, css, open_tab, wait }
import ../papers/questions { Question, full_marks }
import ../rules/levels { Boundary, Cutoffs, Level, Score }
import ../rules/verdicts { Sample, Verdict }

// Begins a round with just these people.
pub fn open_with(names: [Text]) -> BrowserTab {
  tab = open_tab("/")
  for _ in 0..4 { tab.click("Remove panelist 1") }
  for seat, name in names {
    tab.click("Add a panelist")
    tab.type("Name of panelist {seat + 1}", name)
  }

  tab.click("Begin the round")
  tab
}

pub fn give(tab: BrowserTab, level: Level, times: Int = 1) {
  for _ in 0..times {
    wait(1s)
    tab.click(level.title)
  }
}

// Has the first person judge one paper, and ends the round or pinpointing there.
pub fn end_after_one(tab: BrowserTab, level: Level = :basic) {
  if tab.is_visible("Start my turn") { tab.click("Start my turn") }
  give(tab, level)
  tab.click("End early")
  tab.click(css("dialog .primary"))
}

// Ends the open round or pinpointing in the browser's storage, as earlier versions of the page
// could before anyone had judged a paper.
pub fn save_as_ended(tab: BrowserTab) {
  saved = tab.stored(:local, "passing.study") else panic("the round was saved")
  tab.store(:local, "passing.study", saved.replace(`"has_ended":false`, `"has_ended":true`))
}

pub fn answers(tab: BrowserTab) -> List<Text> { tab.texts(css(".sheet .answer")) }

// Marks the paper that's on the screen from its words, as a scorer would.
pub fn mark(tab: BrowserTab) -> Score {
  var score = 0
  for at, words in answers(tab) {
    for points in 0..=full_marks {
      known = Question.all[at].answers(points)
      if known.any(answer => answer.words.replace("\n", " ") == words) { score += points }
    }
  }

  score
}

// The saved form of a finished round in which these people gave these verdicts, four to a turn.
pub fn saved_round(names: [Text], calls: [(Score, Level)]) -> Text {
  members = names.map(name => json.fill(`{"name": ?, "reader": "person"}`, name)).join(",")
  var verdicts = List<Verdict>()
  for at, (score, level) in calls {
    verdicts.push(Verdict {
      seat: at / 4 % names.size,
      sample: Sample { score, version: 0 },
      level,
    })
  }

  `{"panel": {"members": [`
    + members
    + `], "length": "short"}, `
    + `"has_ended": true, "seed": 1, "verdicts": `
    + json.encode(verdicts)
    + "}"
}

pub fn open_report(names: [Text], calls: [(Score, Level)], browser: Str = "tab") -> BrowserTab {
  tab = open_tab("/", browser: browser)
  tab.store(:local, "passing.study", `{"current": ` + saved_round(names, calls) + "}")
  tab
}

// The figures that the tests expect of this round were worked out apart from the page's code, by
// the max-min formula. Its cutoffs are 8, 18 and 25.
pub fn open_worked_example() -> BrowserTab {
  open_report(
    ["Ana", "Ben", "Cy"],
    [
      (3, :below_basic), (12, :basic), (18, :proficient), (27, :advanced),   // Ana
      (5, :below_basic), (12, :below_basic), (18, :basic), (28, :advanced),  // Ben
      (3, :below_basic), (8, :basic), (18, :proficient), (27, :advanced),    // Cy
      (8, :below_basic), (15, :basic), (22, :proficient), (25, :advanced),   // Ana
      (15, :basic), (20, :basic), (22, :proficient), (25, :proficient),      // Ben
      (6, :below_basic), (13, :basic), (15, :proficient), (22, :advanced),   // Cy
    ],
  )
}

// Only Proficient has papers on both sides here, and its cutoff is 15.
pub fn open_thin_example() -> BrowserTab {
  open_report(["Ana", "Ben"], [(10, :basic), (20, :proficient)])
}

// The round that most of the pinpointing tests start from. Its cutoffs are 7, 15 and 25.
pub fn open_rough_example() -> BrowserTab {
  open_report(
    ["Ana", "Ben"],
    [
      (4, :below_basic), (11, :basic), (19, :proficient), (27, :advanced),  // Ana
      (5, :below_basic), (9, :basic), (23, :proficient), (26, :advanced),   // Ben
    ],
  )
}

// The rough example, with Proficient raised a point and adopted.
pub fn open_adopted_example() -> BrowserTab {
  tab = open_rough_example()
  for button in ["Raise the Proficient cutoff", "Adopt"] { tab.click(button) }

  tab
}

// Cutoffs go down from the lowest and up from the highest, so none is blocked by its neighbor.
pub fn nudge_to(tab: BrowserTab, wanted: Cutoffs) {
  shown = tab.texts(css("output")).filter_map(text => text.replace("from ", "").to_int())
  for at, it in Boundary.all {
    for _ in wanted.at(it)..shown[at] { tab.click("Lower the {it.level.title} cutoff") }
  }

  for at, it in reverse Boundary.all {
    for _ in shown[at]..wanted.at(it) { tab.click("Raise the {it.level.title} cutoff") }
  }
}

// How the report names a side that lacks a near paper.
pub fn none_under(level: Str) -> Text {
  "no paper within 5 points under it was judged to fall short of {level}"
}

pub fn none_over(level: Str) -> Text {
  "no paper at it or within 5 points over it was judged to reach {level}"
}

pub data Reading { name: Text, score: Score, words: List<Text> }

// Takes a pinpointing from its card to its report. Returns what was read, in order.
pub fn pinpoint(tab: BrowserTab, boundary: Str, verdict: fn(Str, Score) -> Level) -> List<Reading> {
  tab.click("Pinpoint {boundary}")
  var readings = List<Reading>()
  while not tab.is_visible("Break the seals") {
    if tab.is_visible("Start my turn") { tab.click("Start my turn") }
    name = Text(tab.texts(css("h1"))[0].cut(' ').0)
    score = mark(tab)
    readings.push(Reading { name, score, words: answers(tab) })
    give(tab, verdict(name, score))
  }

  tab.click("Break the seals")
  readings
}

pub fn proficient_if(passes: Bool) -> Level {
  if passes { :proficient } else { :basic }
}

// This moves the rough example's Proficient from 15 to 17.
pub fn pinpoint_at_17(tab: BrowserTab) -> List<Reading> {
  pinpoint(
    tab,
    "Proficient",
    (name, score) => proficient_if(score == 18 or (name, score) == ("Ana", 17)),
  )
}

// Opens the report of the longest round that eight simulated colleagues can hold.
pub fn open_largest_report(name: fn(Int) -> Text) -> BrowserTab {
  tab = open_tab("/")
  for _ in 5..=8 { tab.click("Add a panelist") }
  for number in 1..=8 {
    tab.type("Name of panelist {number}", name(number))
    tab.type("Kind of panelist {number}", "Erratic (simulated)")
  }

  for button in ["32", "Begin the round", "Break the seals"] { tab.click(button) }

  tab
}
