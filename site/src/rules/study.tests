import ./panel { Panel, Panelist }

const alone = Panel { members: [Panelist { name: "Ana", reader: :person }], length: :short }

type Step = begin | end | cancel | adopt(i8, i8, i8) | withdraw

// The model has an entry for each report, and knows only whether a round is open.
test "an adoption stays with its report through any steps, and is read back as it was saved" (
  steps: [Step; 24],
) {
  var study = Study(), expected = List<Cutoffs?>(), is_open = false
  for seed, step in steps {
    has_report = not is_open and not expected.is_empty()
    match step {
      :begin => {
        round = Round.begin(alone, u32(seed)) else panic("the panel is valid")
        if study.current is none { study.open(round) } else { study.follow_with(round) }
        is_open = true
      }
      :end => {
        if copy study.current is some(round) { study.end(round) }
        if is_open { expected.push(none) }
        is_open = false
      }
      :cancel => {
        study.cancel_round()
        is_open = false
      }
      :adopt(basic, proficient, advanced) => {
        cutoffs = Cutoffs(basic, proficient, advanced)
        study.adopt(cutoffs)
        if has_report { expected[expected.size - 1] = cutoffs }
      }
      :withdraw => {
        study.withdraw()
        if has_report { expected[expected.size - 1] = none }
      }
    }

    expect List.filled_by(expected.size + 1, at => study.adopted(at)) == expected + [none]
    expect json.try_decode<Study>(json.encode(study)) == study
  }
}

test "a saved adoption is refused if it doesn't rise, is off the scale, or has no report" {
  var study = Study()
  round = Round.begin(alone, 1) else panic("the panel is valid")
  study.open(round)
  study.end(round)
  study.adopt(Cutoffs(7, 16, 25))
  (good, bad) = each(
    (`"basic":7`, `"basic":16`),
    (`"advanced":25`, `"advanced":31`),
    (`"adoptions":[[0,`, `"adoptions":[[1,`),
    (`"has_ended":true`, `"has_ended":false`),
  )
  expect json.try_decode<Study>(json.encode(study).replace(good, bad)) is none
}
