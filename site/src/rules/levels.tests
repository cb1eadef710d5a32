test "a cutoff is the lowest score of its level" {
  cutoffs = Cutoffs(9, 17, 24)
  expect [0, 8, 9, 16, 17, 23, 24, 30].map(score => Int(cutoffs.level_of(score)))
    == [0, 0, 1, 1, 2, 2, 3, 3]
  expect Level.all.map(level => cutoffs.span_of(level).label()) == ["0–8", "9–16", "17–23", "24–30"]
}

fn listed(cutoffs: Cutoffs) -> List<Int> { [cutoffs.basic, cutoffs.proficient, cutoffs.advanced] }

test "cutoffs that collide are moved apart around Proficient, and every level keeps a score" {
  expect listed(Cutoffs(15, 15, 15)) == [14, 15, 16]
  expect listed(Cutoffs(15, 15, 20)) == [14, 15, 20]
  expect listed(Cutoffs(10, 15, 15)) == [10, 15, 16]
  expect listed(Cutoffs(0, 0, 0)) == [1, 2, 3]
  expect listed(Cutoffs(30, 30, 30)) == [28, 29, 30]
  expect Cutoffs(15, 15, 15).span_of(:basic).label() == "14"
}
