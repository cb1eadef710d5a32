// Helpers that read back what the page shows.
import test_tabs { BrowserTab, css }
import ../papers/questions { Question, full_marks }
import ../rules/levels { Score }

pub fn answers(tab: BrowserTab) -> List<Text> { tab.texts(css(".sheet .answer")) }

// Marks the paper that's on the screen from its words, as a scorer would.
pub fn mark(tab: BrowserTab) -> Score {
  var score = 0
  for at, words in answers(tab) {
    for points in 0..=full_marks {
      known = Question.all[at].answers(points)
      if known.any(answer => answer.words.replace("\n", " ") == words) { score += points }
    }
  }

  score
}
