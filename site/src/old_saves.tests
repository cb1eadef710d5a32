// What earlier versions of the page saved still opens and goes on, unless it breaks a rule.
import test_tabs { css, open_tab }
import ./testing/acting { end_early, finish_anas_turn, give, open_with }
import ./testing/example_reports { open_rough_example }
import ./testing/saves { edit_saved_study, open_report, save_as_ended, save_study, saved_study }
import ./testing/screen { answers, cutoffs, report_tabs }

with test_tabs

test "an open round that was saved without a sign-in goes on, once someone has started their turn" {
  tab = finish_anas_turn()
  edit_saved_study(tab, `"signed_in":0,`, "")
  tab.reload()
  tab.click("Start my turn")
  give(tab, :basic)
  expect tab.texts(css(".done")) == ["4/12", "1/12"]
}

test "a round that was saved before there was pinpointing has the same papers, and can have one" {
  tab = open_tab("/")
  save_study(
    tab,
    `{"earlier":[],"current":{"panel":{"members":[{"name":"Ana","reader":"person"}],`
      + `"length":"short"},"has_ended":false,"seed":3330359800,"verdicts":[`
      + `{"seat":0,"sample":{"score":12,"version":0},"level":"basic"},`
      + `{"seat":0,"sample":{"score":16,"version":0},"level":"basic"}]}}`,
  )
  expect answers(tab) == [
    "I dont get fractions",
    "0.65 is longer so its bigger",
    "I went to a theater once and there was about 100",
    "1 really big bus",
    "432 cubes",
    "Yes because Sam is smart",
  ]
  end_early(tab, "round")
  tab.click("Pinpoint Advanced")
  expect tab.texts(css("h1")) == ["Ana Paper 1 of 8"]
}

test "a study that was saved before there was adopting opens with nothing adopted, and can adopt" {
  tab = open_rough_example()
  tab.click("Pinpoint Basic")
  save_as_ended(tab)
  (shown, now) = (tab.screen(), saved_study(tab) else panic("the study was saved"))
  expect now.ends_with(`,"adoptions":[]}`)
  save_study(tab, now.replace(`,"adoptions":[]`, ""))
  tab.reload()
  expect tab.screen() == shown
  tab.click("Adopt")
  expect tab.is_visible("Round 1, Basic pinpointed: 7 · 15 · 25 adopted")
}

test "a round that was saved with no verdicts still opens, and proposes nothing" {
  tab = open_with(["Ana"])
  save_as_ended(tab)
  tab.reload()
  expect tab.texts(css("h1")) == ["This round can't say where passing begins."]
  expect cutoffs(tab) == ["Unsupported", "Unsupported", "Unsupported"]
}

test "a saved round that breaks the rules is refused, and a new one can begin" {
  tab = open_report(["Ana"], [(10, :basic)])
  (good, bad) = each((`"score":10`, `"score":31`), (`"seat":0`, `"seat":1`))
  edit_saved_study(tab, good, bad)
  tab.reload()
  expect tab.is_visible("The round that was saved here can't be read.")
  tab.click("Begin the round")
  expect tab.texts(css("h1")) == ["You Paper 1 of 12"]
}

test "a saved pinpointing is refused if its papers skip a score, or it has a verdict on another" {
  tab = open_report(["Ana"], [(10, :basic), (20, :proficient)])
  tab.click("Pinpoint Proficient")
  give(tab, :basic)
  (good, bad) = each(
    (`"papers":[{"score":11`, `"papers":[{"score":9`),
    (`0},"level":"basic"}],"pinpoint"`, `7},"level":"basic"}],"pinpoint"`),
  )
  edit_saved_study(tab, good, bad)
  tab.reload()
  expect tab.is_visible("The round that was saved here can't be read.")
}

// The page saved this in the rough example, once 7, 16 and 25 were adopted and Ana had judged one
// paper of a pinpointing of Proficient.
const open_pinpointing = `{"earlier":[{"panel":{"members":[{"name":"Ana","reader":"person"},`
  + `{"name":"Ben","reader":"person"}],"length":"short"},"has_ended":true,"seed":1,"verdicts":[`
  + `{"seat":0,"sample":{"score":4,"version":0},"level":"below_basic"},`
  + `{"seat":0,"sample":{"score":11,"version":0},"level":"basic"},`
  + `{"seat":0,"sample":{"score":19,"version":0},"level":"proficient"},`
  + `{"seat":0,"sample":{"score":27,"version":0},"level":"advanced"},`
  + `{"seat":1,"sample":{"score":5,"version":0},"level":"below_basic"},`
  + `{"seat":1,"sample":{"score":9,"version":0},"level":"basic"},`
  + `{"seat":1,"sample":{"score":23,"version":0},"level":"proficient"},`
  + `{"seat":1,"sample":{"score":26,"version":0},"level":"advanced"}]}],`
  + `"current":{"panel":{"members":[{"name":"Ana","reader":"person"},`
  + `{"name":"Ben","reader":"person"}],"length":"short"},"has_ended":false,"signed_in":0,`
  + `"seed":3828429747,"verdicts":[{"seat":0,"sample":{"score":18,"version":0},"level":"basic"}],`
  + `"pinpoint":{"boundary":"proficient","seed":1,"papers":[{"score":11,"version":1},`
  + `{"score":12,"version":0},{"score":13,"version":0},{"score":14,"version":0},`
  + `{"score":15,"version":0},{"score":16,"version":0},{"score":17,"version":0},`
  + `{"score":18,"version":0}]}},"adoptions":[[0,{"basic":7,"proficient":16,"advanced":25}]]}`

test "a saved pinpointing opens on the same paper, keeps its form, and keeps the adoption before it" {
  tab = open_tab("/")
  save_study(tab, open_pinpointing)
  tab.reload()
  expect tab.texts(css("h1")) == ["Ana Paper 2 of 8"]
  expect answers(tab) == [
    "More than half but not all of it. Maybe 3/4",
    "0.7 I added a zero",
    "24 × 36 = 864",
    "130 - 40 = 90 buses",
    "A cube has 6 sides so it takes 6 to fill it",
    "No. 5 × 0 = 0",
  ]

  give(tab, :basic)
  expect saved_study(tab) != open_pinpointing
  tab.click("Take back")
  expect saved_study(tab) == open_pinpointing

  end_early(tab, "pinpointing")
  expect report_tabs(tab)[0] == "Round 1: 7 · 16 · 25 adopted"
}
