// Words that several page tests expect.

// How the report names a side that lacks a near paper.
pub fn none_under(level: Str) -> Text {
  "no paper within 5 points under it was judged to fall short of {level}"
}

pub fn none_over(level: Str) -> Text {
  "no paper at it or within 5 points over it was judged to reach {level}"
}
