test "students are counted by the level of their score" {
  cutoffs = Cutoffs(9, 17, 24)
  expect Level.all.map(level => in_level(cutoffs, level)) == [7142, 22428, 22323, 9507]
  expect percent(passing(cutoffs)) == "51.8%"
}

test "a student whom two cutoffs move past changes level once" {
  // Scores 9 and 10 fall from Basic and Proficient to Below Basic, and 11 falls to Basic.
  expect changing_level(Cutoffs(9, 10, 24), Cutoffs(11, 12, 24)) == 2037 + 2300 + 2548
  expect changing_level(Cutoffs(9, 17, 24), Cutoffs(9, 17, 24)) == 0
}

test "as many students change sides when a cutoff falls as when it rises" {
  expect [changing_sides(15, 17), changing_sides(17, 15), changing_sides(17, 17)] == [6648, 6648, 0]
}
