part of sitting

// Once a pinpointing has no paper waiting, every panelist has judged each of its eight just once.
pub proof fn everyone_judges_all_eight(sitting: Sitting, eight: EightPapers, seat: Size) {
  require sitting.eight == eight and seat < sitting.panel.members.size
  require sitting.judged() >= sitting.planned()

  spec own = sitting.verdicts.filter(it => it.seat == seat)
  claim own.size == 8
  claim every paper in eight.papers {
    any verdict in own { verdict.sample == paper }
  }

  // They've given at least eight verdicts, on different papers, and there are only eight.
  has_had_two_turns(sitting.verdicts, sitting.panel.members.size, seat)
  pigeonhole(own, it => it.sample, eight.papers)
}

proof fn has_had_two_turns(verdicts: [Verdict], seats: Size, seat: Size) {
  require seat < seats <= max_members
  require every at, verdict in verdicts { verdict.seat == at / papers_a_turn % seats }
  claim verdicts.count(it => it.seat == seat)
    >= min(4, max(0, verdicts.size - 4 * seat)) + min(4, max(0, verdicts.size - 4 * (seats + seat)))

  if verdicts.size > 0 {
    has_had_two_turns(verdicts[..verdicts.size - 1], seats, seat)
  }
}

// Whatever their seeds and scores, two open rounds in which one panel gave the same levels answer
// every question alike, apart from what the waiting student wrote. So do two pinpointings of one
// boundary, whatever their papers.
pub proof fn hides_its_scores(a: Sitting, b: Sitting, seat: Size) {
  require not a.has_ended and not b.has_ended and a.panel == b.panel
  require a.eight?.boundary == b.eight?.boundary
  require a.verdicts.map(it => it.level) == b.verdicts.map(it => it.level)

  claim a.reveal() is none and b.reveal() is none
  claim a.judged() == b.judged() and a.planned() == b.planned()
  claim a.pinpointed_boundary() == b.pinpointed_boundary() and a.papers_each() == b.papers_each()
  claim a.levels_given_by(seat) == b.levels_given_by(seat)
  claim a.can_take_back(seat) == b.can_take_back(seat)
  claim a.has_heard_from_a_person() == b.has_heard_from_a_person()
  claim if a.desk() returns one and b.desk() returns other { differ_only_in_writing(one, other) }

  same_levels_by_seat(a.verdicts, b.verdicts, seat)
}

// This stops holding if a desk or a paper gains a field that depends on the score.
spec fn differ_only_in_writing(one: Desk?, other: Desk?) -> Bool {
  (some(a), some(b)) = (one, other) else return one == other
  b == Desk { ..a, paper: Paper { ..a.paper, hand: b.paper.hand, answers: b.paper.answers } }
}

proof fn same_levels_by_seat(a: [Verdict], b: [Verdict], seat: Size) {
  require a.size == b.size
  require every at in 0..a.size { a[at].seat == b[at].seat and a[at].level == b[at].level }
  claim a.filter(it => it.seat == seat).map(it => it.level)
    == b.filter(it => it.seat == seat).map(it => it.level)

  if a.size > 0 { same_levels_by_seat(a[..a.size - 1], b[..b.size - 1], seat) }
}
