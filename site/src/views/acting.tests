// Helpers with which the page tests act as panelists.
import test_tabs { BrowserTab, css, open_tab, wait }
import ../papers/questions { Question, full_marks }
import ../rules/levels { Level, Score }

// Begins a round with just these people.
pub fn open_with(names: [Text]) -> BrowserTab {
  tab = open_tab("/")
  for _ in 0..4 { tab.click("Remove panelist 1") }
  for seat, name in names {
    tab.click("Add a panelist")
    tab.type("Name of panelist {seat + 1}", name)
  }

  tab.click("Begin the round")
  tab
}

pub fn give(tab: BrowserTab, level: Level, times: Int = 1) {
  for _ in 0..times {
    wait(1s)
    tab.click(level.title)
  }
}

pub fn answers(tab: BrowserTab) -> List<Text> { tab.texts(css(".sheet .answer")) }

// Marks the paper that's on the screen from its words, as a scorer would.
pub fn mark(tab: BrowserTab) -> Score {
  var score = 0
  for at, words in answers(tab) {
    for points in 0..=full_marks {
      known = Question.all[at].answers(points)
      if known.any(answer => answer.words.replace("\n", " ") == words) { score += points }
    }
  }

  score
}
