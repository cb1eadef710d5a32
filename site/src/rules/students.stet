// How the state's students scored, and where a set of cutoffs would place them.
import ./levels { Cutoffs, Level, Score, score_count }

// How many students earned each score, from 0 up. The state is made up.
const by_score: List<Int> = [
  53, 157, 305, 492, 711, 955, 1217, 1488, 1764, 2037, 2300, 2548, 2775, 2976, 3144, 3277,
  3371, 3423, 3424, 3380, 3287, 3144, 2952, 2713, 2430, 2107, 1752, 1373, 984, 603, 258,
]

pub const total = 61_400
pub const most_with_one_score = by_score.max() else 1

pub fn with_score(score: Score) -> Int { by_score[score] }

spec fn those_with(is_counted: fn(Score) -> Bool) -> Int {
  range_list(0, score_count)
    .sum(score => if Score.of(score) is some(it) and is_counted(it) { by_score[it] } else { 0 })
}

pub fn in_level(cutoffs: Cutoffs, level: Level) -> Int {
  claim result == those_with(score => cutoffs.level_of(score) == level)

  span = cutoffs.span_of(level)
  by_score[span.low..span.high + 1].sum()
}

pub proof fn each_is_counted_once(cutoffs: Cutoffs) {
  claim in_level(cutoffs, :below_basic)
      + in_level(cutoffs, :basic)
      + in_level(cutoffs, :proficient)
      + in_level(cutoffs, :advanced)
    == total
}

// To pass is to be Proficient or Advanced.
pub fn passing(cutoffs: Cutoffs) -> Int {
  claim result == by_score[cutoffs.proficient..].sum()

  in_level(cutoffs, :proficient) + in_level(cutoffs, :advanced)
}

pub fn changing_level(from: Cutoffs, to: Cutoffs) -> Int {
  claim result == those_with(score => from.level_of(score) != to.level_of(score))

  var count = 0
  for score in 0..score_count {
    if from.level_of(score) != to.level_of(score) { count += with_score(score) }
  }

  count
}

// The students who reach one of these cutoffs, but not the other.
pub fn changing_sides(from: Score, to: Score) -> Int {
  claim result == those_with(score => (score >= from) != (score >= to))

  var count = 0
  for score in 0..score_count {
    if min(from, to) <= score < max(from, to) { count += with_score(score) }
  }

  count
}

pub fn percent(count: Int) -> Text { "{(100.0 * F64(count) / F64(total)).to_fixed(1)}%" }
