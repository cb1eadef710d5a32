// The score axis that both charts share. Each score has a column of equal width.
import ../rules/levels { Score, score_count, top_score }

// How far across a chart the middle of this score's column is, in percent.
pub fn across(score: Score) -> F64 { 100.0 * (F64(score) + 0.5) / F64(score_count) }

pub view Axis() {
  <div class="by-score axis" aria-hidden="true">
    for score in 0..=top_score { <span class.minor={score % 5 != 0}>"{score}"</span> }
  </div>
}
