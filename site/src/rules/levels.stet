// The score scale, its four levels, and the cutoffs that divide it among them.
import json { Json }

pub const top_score = 30
pub const score_count = top_score + 1

pub type Score = Int where 0 <= it <= top_score

pub table Level | title: Str    | meaning: Str {
  below_basic   | "Below Basic" | "Rarely finds a method that fits the problem."
  basic         | "Basic"       | "Often starts well, but gaps and slips spoil the result."
  proficient    | "Proficient"  | "Uses sound methods, and gets most problems right or nearly so."
  advanced      | "Advanced"    | "Is accurate, and explains why the methods work."
}

pub Level is Json

// A boundary is named for the level that begins there.
pub table Boundary | level: Level {
  basic            | :basic
  proficient       | :proficient
  advanced         | :advanced
}

pub Boundary is Json

pub fn Level.reaches(self, boundary: Boundary) -> Bool { Int(self) >= Int(boundary.level) }

// Each cutoff is the lowest score of its level.
pub type Cutoffs {
  pub readonly basic: Score,
  pub readonly proficient: Score,
  pub readonly advanced: Score,
}
  claim 0 < @basic < @proficient < @advanced

pub Cutoffs is Json

// Turns any three wishes into cutoffs. Proficient's decides who passes, so where two collide it
// stays put and the other gives way, unless the scale has no room for that.
pub fn Cutoffs.new(basic: Int, proficient: Int, advanced: Int) -> Cutoffs {
  claim if 0 < basic < proficient < advanced <= top_score {
    (result.basic, result.proficient, result.advanced) == (basic, proficient, advanced)
  }

  claim result.moved_only_for_room(:basic, basic)
    and result.moved_only_for_room(:proficient, proficient)
    and result.moved_only_for_room(:advanced, advanced)
  claim never panics

  passing = proficient.clamp(2, top_score - 1)
  Cutoffs {
    basic: basic.clamp(1, passing - 1),
    proficient: passing,
    advanced: advanced.clamp(passing + 1, top_score),
  }
}

// A cutoff is as near to its wish as its room allows. Only the ends of the scale hem Proficient in,
// and the others have what it leaves them.
pub spec fn Cutoffs.moved_only_for_room(self, boundary: Boundary, wish: Int) -> Bool {
  (lowest, highest) = match boundary {
    :basic => (1, @proficient - 1)
    :proficient => (2, top_score - 1)
    :advanced => (@proficient + 1, top_score)
  }

  cutoff = @at(boundary)
  (if cutoff > wish { cutoff == lowest }) and (if cutoff < wish { cutoff == highest })
}

pub fn Cutoffs.at(self, boundary: Boundary) -> Score {
  // A student makes a level or better exactly when they score its cutoff or more.
  claim every score: Score { (score >= result) == (Int(@level_of(score)) > Int(boundary)) }

  match boundary {
    :basic => @basic
    :proficient => @proficient
    :advanced => @advanced
  }
}

// Moves one cutoff, unless that would leave a level with no scores.
pub fn Cutoffs.nudged(self, boundary: Boundary, points: Int) -> Cutoffs? {
  spec to = @at(boundary) + points
  claim (result is not none) == match boundary {
    :basic => 0 < to < @proficient
    :proficient => @basic < to < @advanced
    :advanced => @proficient < to <= top_score
  }

  claim if result is some(moved) {
    every other: Boundary {
      moved.at(other) == if other == boundary { to } else { @at(other) }
    }
  }

  var wanted: [Int; 3] = [@basic, @proficient, @advanced]
  wanted[Int(boundary)] += points
  [first, second, third] = wanted
  if 0 < first < second < third <= top_score { Cutoffs(first, second, third) } else { none }
}

// A run of scores, which includes both of its ends.
pub data Span { low: Score, high: Score } where low <= high

pub fn Span.has(self, score: Score) -> Bool { @low <= score <= @high }

pub fn Span.label(self) -> Text {
  if @low == @high { "{@low}" } else { "{@low}–{@high}" }
}

pub fn Cutoffs.span_of(self, level: Level) -> Span {
  claim never panics

  match level {
    :below_basic => Span { low: 0, high: @basic - 1 }
    :basic => Span { low: @basic, high: @proficient - 1 }
    :proficient => Span { low: @proficient, high: @advanced - 1 }
    :advanced => Span { low: @advanced, high: top_score }
  }
}

pub fn Cutoffs.level_of(self, score: Score) -> Level {
  // Every score falls in exactly one level's span, and this is that level.
  claim every level: Level { @span_of(level).has(score) == (level == result) }

  if score >= @advanced { return :advanced }
  if score >= @proficient { return :proficient }
  if score >= @basic { :basic } else { :below_basic }
}

// No student is placed under another whom they outscored.
pub proof fn scoring_more_never_hurts(cutoffs: Cutoffs, lower: Score, higher: Score) {
  require lower <= higher
  claim Int(cutoffs.level_of(lower)) <= Int(cutoffs.level_of(higher))
}
