import ./panel { Panel, Panelist }

const alone = Panel { members: [Panelist { name: "Ana", reader: :person }], length: :short }

type Step = begin | judge | take_back | end | cancel | adopt(i8, i8, i8) | withdraw

fn judge_one(edit study: Study) {
  if study.current?.desk() is some(desk) { study.judge(desk, :basic) }
}

// The model has an entry for each report, and knows only whether a round is open, and how many
// verdicts it has.
test "an adoption stays with its report through any steps, and is read back as it was saved" (
  steps: [Step; 60],
) {
  var study = Study(), expected = List<Cutoffs?>(), is_open = false, given = 0
  for seed, step in steps {
    has_report = not is_open and not expected.is_empty()
    match step {
      :begin => {
        round = Sitting.begin(alone, u32(seed)) else panic("the panel is valid")
        if study.current is none { study.open(round) } else { study.follow_with(round) }
        if not is_open { given = 0 }
        is_open = true
      }
      :judge => {
        judge_one(edit study)
        given = min(given + 1, 12)
      }
      :take_back => {
        study.take_back(0)
        given = max(given - 1, 0)
      }
      :end => {
        if copy study.current is some(round) { study.end(round) }
        if is_open and given > 0 {
          expected.push(none)
          is_open = false
        }
      }
      :cancel => {
        study.cancel_sitting()
        if given == 0 { is_open = false }
      }
      :adopt(basic, proficient, advanced) => {
        cutoffs = Cutoffs(basic, proficient, advanced)
        study.adopt(cutoffs)
        if has_report { expected[expected.size - 1] = cutoffs }
      }
      :withdraw => {
        study.withdraw()
        if has_report { expected[expected.size - 1] = none }
      }
    }

    expect (study.current?.has_ended == false) == is_open
    expect List.filled_by(expected.size + 1, at => study.adopted(at)) == expected + [none]
    expect json.try_decode<Study>(json.encode(study)) == study
  }
}

test "a saved adoption is refused if it doesn't rise, is off the scale, or has no report" {
  var study = Study()
  round = Sitting.begin(alone, 1) else panic("the panel is valid")
  study.open(round)
  judge_one(edit study)
  study.end(round)
  study.adopt(Cutoffs(7, 16, 25))
  (good, bad) = each(
    (`"basic":7`, `"basic":16`),
    (`"advanced":25`, `"advanced":31`),
    (`"adoptions":[[0,`, `"adoptions":[[1,`),
    (`"has_ended":true`, `"has_ended":false`),
  )
  expect json.try_decode<Study>(json.encode(study).replace(good, bad)) is none
}
