import ./examples { judged }

fn influences(verdicts: [Verdict], seats: Size) -> List<Influence> {
  List.filled_by(seats, seat => measure(verdicts, propose(verdicts), seat))
}

test "leaving out the panelist who drew the line moves it" {
  verdicts = judged([(10, :basic), (20, :proficient)]) + judged([(11, :proficient)], seat: 1)
  expect propose(verdicts).supported(:proficient) == 11

  found = influences(verdicts, 2)
  expect found[1].without.supported(:proficient) == 15
  expect found[1].students_moved == [11, 12, 13, 14].sum(score => students.with_score(score))
  expect dependence(found[1..], :proficient, 11) == :shifts(4, [1])

  // Only the first panelist judged anything to fall short, which outweighs any shift.
  expect found[0].students_moved is none
  expect dependence(found, :proficient, 11) == :rests_on([0])
}

test "a cutoff is steady when the others would have put it in the same place" {
  var verdicts = judged([(2, :advanced), (14, :below_basic), (15, :basic)], seat: 3)
  for seat in 0..3 {
    verdicts += judged([(14, :basic), (15, :proficient)], seat: seat)
  }

  found = influences(verdicts, 4)
  expect dependence(found, :proficient, 15) == :steady

  // Basic is unsupported here, so the verdict of Below Basic at 14 is under no cutoff.
  expect found.map(it => (Int(it.higher), Int(it.lower))) == [(0, 0), (0, 0), (0, 0), (1, 1)]
}

test "a placeholder that jumps from one end of the scale to the other moves nobody" {
  found = influences(judged([(1, :proficient), (29, :basic)]), 1)[0]
  expect found.students_moved is none
  expect found.higher == 0 and found.lower == 0
}
