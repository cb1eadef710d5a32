// Helpers that read back what the page shows, and what it downloads.
import csv
import test_tabs { BrowserTab, css }
import ../papers/questions { Question, full_marks }
import ../rules/levels { Score }

pub fn answers(tab: BrowserTab) -> List<Text> { tab.texts(css(".sheet .answer")) }

// Marks the paper that's on the screen from its words, as a scorer would.
pub fn mark(tab: BrowserTab) -> Score {
  var score = 0
  for at, words in answers(tab) {
    for points in 0..=full_marks {
      known = Question.all[at].answers(points)
      if known.any(answer => answer.words.replace("\n", " ") == words) { score += points }
    }
  }

  score
}

pub fn headline(tab: BrowserTab) -> List<Text> { tab.texts(css(".adopted, h1, .lede")) }

// These are the cutoffs on the cards.
pub fn cutoffs(tab: BrowserTab) -> List<Text> { tab.texts(css(".cutoff")) }

pub fn nudges(tab: BrowserTab) -> List<Int> {
  tab.texts(css("output"))
    .map(text => text.strip_prefix("from ")?.to_int() else panic("a nudge shows a score"))
}

pub fn report_tabs(tab: BrowserTab) -> List<Text> {
  tab.texts(css("[aria-label='Rounds'] [role='tab']"))
}

pub fn panelist_rows(tab: BrowserTab) -> List<Text> {
  tab.texts(css(".panelists tbody tr > *")).chunks(6).map(cells => cells.join(" | "))
}

pub data Download { name: Text, text: Text }

pub fn download(tab: BrowserTab) -> Download {
  before = tab.downloads().size
  tab.click("Verdicts")
  [file] = tab.downloads()[before..] else panic("a press downloads one file")
  Download { name: file.name, text: file.text() }
}

pub data Line { name: Text, score: Int, version: Int, verdict: Text, pinpointing: Int? = none }

pub Line is csv.Csv {
  name as "Panelist"
  score as "Score"
  version as "Version"
  verdict as "Verdict"
  pinpointing as "Pinpointing"
}

pub fn Download.lines(self) -> List<Line> {
  csv.decode<Line>(@text, ',', records: csv.RecordOptions { allow_missing: ["Pinpointing"] })
}
