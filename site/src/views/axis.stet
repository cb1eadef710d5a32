// The score axis that both charts share. Each score has a column of equal width.
import ../rules/levels { score_count, top_score }

// How far across a chart this place on the scale is, in percent. A score's column is centered on
// it.
pub fn across(place: F64) -> F64 { 100.0 * (place + 0.5) / F64(score_count) }

pub view Axis() {
  <div class="by-score axis" aria-hidden="true">
    for score in 0..=top_score { <span class.minor={score % 5 != 0}>"{score}"</span> }
  </div>
}
