// Helpers with which the page tests act as panelists.
import test_tabs { BrowserTab, css, open_tab, wait }
import ../rules/levels { Boundary, Cutoffs, Level, Score }
import ./screen { answers, mark, nudges }

// Begins a round with just these people.
pub fn open_with(names: [Text]) -> BrowserTab {
  tab = open_tab("/")
  for _ in 0..4 { tab.click("Remove panelist 1") }
  for seat, name in names {
    tab.click("Add a panelist")
    tab.type("Name of panelist {seat + 1}", name)
  }

  tab.click("Begin the round")
  tab
}

pub fn give(tab: BrowserTab, level: Level, times: Int = 1) {
  for _ in 0..times {
    wait(1s)
    tab.click(level.title)
  }
}

// Begins a round of Ana and Ben, and leaves the screen waiting for Ben.
pub fn finish_anas_turn() -> BrowserTab {
  tab = open_with(["Ana", "Ben"])
  tab.click("Start my turn")
  give(tab, :basic, times: 4)
  tab
}

// `noun` is what the question's button calls it: "round" or "pinpointing".
pub fn end_early(tab: BrowserTab, noun: Str) {
  for button in ["End early", "End the {noun}"] { tab.click(button) }
}

pub fn confirm_if_asked(tab: BrowserTab) {
  if tab.count(css("dialog")) > 0 { tab.click(css("dialog .primary, dialog .danger")) }
}

// Has the first person judge one paper, and ends the round or pinpointing there.
pub fn end_after_one(tab: BrowserTab, level: Level = :basic) {
  if tab.is_visible("Start my turn") { tab.click("Start my turn") }
  give(tab, level)
  end_early(tab, if tab.count(css(".aim")) == 0 { "round" } else { "pinpointing" })
}

// Cutoffs go down from the lowest and up from the highest, so none is blocked by its neighbor.
pub fn nudge_to(tab: BrowserTab, wanted: Cutoffs) {
  shown = nudges(tab)
  for at, it in Boundary.all {
    for _ in wanted.at(it)..shown[at] { tab.click("Lower the {it.level.title} cutoff") }
  }

  for at, it in reverse Boundary.all {
    for _ in shown[at]..wanted.at(it) { tab.click("Raise the {it.level.title} cutoff") }
  }
}

pub data Reading { name: Text, score: Score, words: List<Text> }

// Takes a pinpointing from its card to its report. Returns what was read, in order.
pub fn pinpoint(tab: BrowserTab, boundary: Str, verdict: fn(Str, Score) -> Level) -> List<Reading> {
  tab.click("Pinpoint {boundary}")
  var readings = List<Reading>()
  while not tab.is_visible("Break the seals") {
    if tab.is_visible("Start my turn") { tab.click("Start my turn") }
    name = Text(tab.texts(css("h1"))[0].cut(' ').0)
    score = mark(tab)
    readings.push(Reading { name, score, words: answers(tab) })
    give(tab, verdict(name, score))
  }

  tab.click("Break the seals")
  readings
}

pub fn proficient_if(passes: Bool) -> Level {
  if passes { :proficient } else { :basic }
}
