// What earlier versions of the page saved still opens and goes on, unless it breaks a rule.
import test_tabs { css, open_tab }
import ./testing/acting { end_early, finish_anas_turn, give, open_with }
import ./testing/example_reports { open_rough_example }
import ./testing/saves { edit_saved_study, open_report, save_as_ended, save_study, saved_study }
import ./testing/screen { answers, cutoffs }

with test_tabs

test "an open round that was saved without a sign-in goes on, once someone has started their turn" {
  tab = finish_anas_turn()
  edit_saved_study(tab, `"signed_in":0,`, "")
  tab.reload()
  tab.click("Start my turn")
  give(tab, :basic)
  expect tab.texts(css(".done")) == ["4/12", "1/12"]
}

test "a round that was saved before there was pinpointing has the same papers, and can have one" {
  tab = open_tab("/")
  save_study(
    tab,
    `{"earlier":[],"current":{"panel":{"members":[{"name":"Ana","reader":"person"}],`
      + `"length":"short"},"has_ended":false,"seed":3330359800,"verdicts":[`
      + `{"seat":0,"sample":{"score":12,"version":0},"level":"basic"},`
      + `{"seat":0,"sample":{"score":16,"version":0},"level":"basic"}]}}`,
  )
  expect answers(tab) == [
    "I dont get fractions",
    "0.65 is longer so its bigger",
    "I went to a theater once and there was about 100",
    "1 really big bus",
    "432 cubes",
    "Yes because Sam is smart",
  ]
  end_early(tab, "round")
  tab.click("Pinpoint Advanced")
  expect tab.texts(css("h1")) == ["Ana Paper 1 of 8"]
}

test "a study that was saved before there was adopting opens with nothing adopted, and can adopt" {
  tab = open_rough_example()
  tab.click("Pinpoint Basic")
  save_as_ended(tab)
  (shown, now) = (tab.screen(), saved_study(tab) else panic("the study was saved"))
  expect now.ends_with(`,"adoptions":[]}`)
  save_study(tab, now.replace(`,"adoptions":[]`, ""))
  tab.reload()
  expect tab.screen() == shown
  tab.click("Adopt")
  expect tab.is_visible("Round 1, Basic pinpointed: 7 · 15 · 25 adopted")
}

test "a round that was saved with no verdicts still opens, and proposes nothing" {
  tab = open_with(["Ana"])
  save_as_ended(tab)
  tab.reload()
  expect tab.texts(css("h1")) == ["This round can't say where passing begins."]
  expect cutoffs(tab) == ["Unsupported", "Unsupported", "Unsupported"]
}

test "a saved round that breaks the rules is refused, and a new one can begin" {
  tab = open_report(["Ana"], [(10, :basic)])
  (good, bad) = each((`"score":10`, `"score":31`), (`"seat":0`, `"seat":1`))
  edit_saved_study(tab, good, bad)
  tab.reload()
  expect tab.is_visible("The round that was saved here can't be read.")
  tab.click("Begin the round")
  expect tab.texts(css("h1")) == ["You Paper 1 of 12"]
}

test "a saved pinpointing is refused if its papers skip a score, or it has a verdict on another" {
  tab = open_report(["Ana"], [(10, :basic), (20, :proficient)])
  tab.click("Pinpoint Proficient")
  give(tab, :basic)
  (good, bad) = each(
    (`"papers":[{"score":11`, `"papers":[{"score":9`),
    (`0},"level":"basic"}],"pinpoint"`, `7},"level":"basic"}],"pinpoint"`),
  )
  edit_saved_study(tab, good, bad)
  tab.reload()
  expect tab.is_visible("The round that was saved here can't be read.")
}
