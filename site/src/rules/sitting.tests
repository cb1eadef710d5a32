import ./examples { panel_of, round_of }
import ./panel { Reader }
import ./proposal { propose }

fn judge_next(edit sitting: Sitting, level: Level, times: Int = 1) {
  for _ in 0..times {
    if sitting.desk() is some(desk) { sitting.judge(desk, level) }
  }
}

test "a panel needs one to eight members, whose names differ" {
  expect panel_of([]).problem() == :nobody
  expect panel_of(List.filled(9, Reader.person)).problem() == :too_many

  var panel = panel_of([:person, :person])
  panel.members[1].name = " \u{a0}"
  expect panel.problem() == :unnamed(1)
  panel.members[1].name = " p0 "
  expect panel.problem() == :repeated(1)
  expect Sitting.begin(panel, 1) is none
}

test "simulated colleagues take their turns, and the round waits for each person" {
  var round = round_of([:strict, :person, :lenient, :person])
  expect round.judged() == 4 and round.desk()?.seat == 1
  judge_next(edit round, :basic, times: 4)
  expect round.judged() == 12 and round.desk()?.seat == 3
  judge_next(edit round, :advanced, times: 20)
  expect round.judged() == 48 and round.desk() is none
  expect round.reveal() is none

  round.end()
  expect round.reveal()?.verdicts.size == 48
}

test "a second verdict on the same paper is ignored" {
  var round = round_of([:person])
  desk = round.desk() else panic("a paper is waiting")
  round.judge(desk, :basic)
  round.judge(desk, :advanced)
  expect round.levels_given_by(0) == [:basic]
}

test "taking a verdict back restores the round exactly" (seed: Seed, levels: List<Level>) {
  var round = round_of([:person, :erratic, :person], seed: seed)
  for level in levels {
    desk = round.desk() else return
    before = copy round
    round.judge(desk, level)

    var undone = copy round
    undone.take_back(2 - desk.seat)
    expect undone == round
    undone.take_back(desk.seat)
    expect undone == before
  }
}

test "each verdict is recorded for the panelist and the paper that were at the desk" {
  var round = round_of([:person, :strict, :person], seed: u32(each(0..5)))
  while round.desk() is some(desk) {
    at = round.judged()
    level = Level.all[at % 3]
    round.judge(desk, level)
    recorded = round.verdicts[at]
    expect recorded.seat == desk.seat and recorded.level == level
    expect make_up(round.seed, recorded.sample).paper == desk.paper
  }
}

test "a lenient panel passes more students than a moderate one, and a strict panel fewer" {
  readers: List<Reader> = [:lenient, :moderate, :strict]
  found = readers.map(it => propose(round_of(List.filled(8, it)).verdicts).cutoffs.proficient)
  expect found[0] < found[1] < found[2]
}

fn worst_miss(seed: Seed) -> Int {
  round = round_of(List.filled(6, Reader.moderate), seed: seed, length: :thorough)
  found = propose(round.verdicts).cutoffs
  max((found.basic - 9).abs(), max((found.proficient - 17).abs(), (found.advanced - 25).abs()))
}

test "a simulated panel usually finds the cutoffs that it has in mind, to within a point" {
  // With seed 4, five of the eight papers that scored 26 happen to be judged short of Advanced.
  misses = List.filled_by(10, seed => (Int(seed), worst_miss(u32(seed))))
  expect misses.filter(((_, miss)) => miss > 1) == [(4, 2)]
}

test "every seat's first turn spans the scale, and not just the first seat's" (seed: Seed) {
  round = round_of([:lenient, :strict, :erratic, :person], seed: seed)
  for seat in 0..3 {
    scores = round.verdicts.filter(it => it.seat == seat).map(it => it.sample.score)
    [a, b, c, d] = scores.sorted() else panic("a turn is four papers")
    expect a <= 6 < b <= 15 < c <= 24 < d
  }
}

test "in a whole round, later papers go mostly to the scores on which the panel disagrees" {
  // These two readers' standards differ on the scores 6 to 11, 14 to 20 and 22 to 26. Dealing
  // evenly would send 58% of the papers there.
  var later = List<Verdict>()
  for seed in 0..10 {
    later += round_of(
      [:lenient, :strict, :lenient, :strict],
      seed: u32(seed),
      length: :thorough,
    ).verdicts[16..]
  }

  disputed = later.count(it => it.sample.score is 6..=11 | 14..=20 | 22..=26)
  expect 100 * disputed / later.size >= 70
}

test "a panelist who is sent to the ends of the scale never reads the same answers twice" {
  // Someone who calls every paper Basic is dealt mostly 0s and 30s, which have few ways to differ.
  var round = round_of([:person], seed: u32(each(0..5)), length: :thorough)
  var papers = Set<List<Text>>()
  while round.desk() is some(desk) {
    papers.add(desk.paper.answers.map(answer => answer.words))
    round.judge(desk, :basic)
  }

  expect papers.size == 32
}

// Its papers are scored 11 to 18.
fn pinpointing_by(readers: [Reader], seed: Seed = 1) -> Sitting {
  eight = EightPapers(:proficient, 15, 7, [])
  Sitting.begin(panel_of(readers, length: :thorough), seed, eight: eight)
    else panic("the panel is valid")
}

fn scores_read_by(sitting: Sitting, seat: Size) -> List<Int> {
  sitting.verdicts.filter(it => it.seat == seat).map(it => Int(it.sample.score))
}

test "in a pinpointing, everyone reads each of the eight once, whatever is taken back" (
  seed: Seed,
  moves: List<Level?>,
) {
  var sitting = pinpointing_by([:strict, :person, :erratic, :person], seed: seed)
  for move in moves {
    match move {
      some(level) => judge_next(edit sitting, level)
      none => sitting.take_back(if sitting.can_take_back(1) { 1 } else { 3 })
    }
  }

  judge_next(edit sitting, :basic, times: 20)
  expect sitting.desk() is none and sitting.judged() == 32
  for seat in 0..4 {
    expect scores_read_by(sitting, seat).sorted() == [11, 12, 13, 14, 15, 16, 17, 18]
  }
}

test "each panelist reads the eight in their own order, which says nothing about the scores" {
  var places = [0; 8]
  for seed in 0..100 {
    sitting = pinpointing_by(List.filled(4, Reader.moderate), seed: u32(seed))
    orders = List.filled_by(4, seat => scores_read_by(sitting, seat))
    expect Set.of(orders).size == 4
    for order in orders { places[order.find(18) else panic("everyone reads it")] += 1 }
  }

  expect places.all(count => 30 <= count <= 70)
}

test "simulated colleagues judge a pinpointing's papers by their own standards" {
  sitting = pinpointing_by([:lenient, :strict])
  expect sitting.levels_given_by(0).has(:proficient)
    and not sitting.levels_given_by(1).has(:proficient)
}
