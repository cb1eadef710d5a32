// Whether nudged and adopted cutoffs are shown as supported. The rough example proposes 7, 15 and
// 25, and the thin one only a Proficient of 15.
import test_tabs { BrowserTab, css }
import ./rules/levels { Cutoffs }
import ./views/acting { end_after_one, nudge_to, open_rough_example, open_thin_example }

with test_tabs

fn headline(tab: BrowserTab) -> List<Text> { tab.texts(css("h1, .lede")) }

fn says_unsupported(tab: BrowserTab, parts: Str) -> List<Bool> {
  tab.texts(css(parts)).map(text => text.lower_ascii().contains("unsupported"))
}

fn flags_nothing(tab: BrowserTab) -> Bool {
  says_unsupported(tab, ".results > header, .findings, .totals") == [false, false, false]
}

fn first_tab(tab: BrowserTab) -> Text { tab.texts(css("[aria-label='Rounds'] [role='tab']"))[0] }

fn adopt(tab: BrowserTab, cutoffs: Cutoffs) {
  nudge_to(tab, cutoffs)
  tab.click("Adopt")
}

fn none_under(level: Str) -> Text {
  "no paper within 5 points under it was judged to fall short of {level}"
}

fn none_over(level: Str) -> Text {
  "no paper at it or within 5 points over it was judged to reach {level}"
}

test "the totals warn of a nudge past the evidence, and the headline and card once it's adopted" {
  set_time_limit(120s)
  tab = open_rough_example()
  before = tab.texts(css("h1, .lede, .finding"))
  nudge_to(tab, Cutoffs(7, 17, 25))
  expect tab.texts(css(".total .count"))[1..3] == ["25,680 41.8%", "24,753 40.3%"]
  expect says_unsupported(tab, ".total") == [false, true, true, false]
  expect tab.texts(css("h1, .lede, .finding")) == before

  tab.click("Adopt")
  shown = tab.screen()
  tab.reload()
  expect tab.screen() == shown
  reason = "17 is unsupported, since {none_under("Proficient")}."
  for is_printing in [true, false] {
    tab.set_printing(is_printing)
    expect headline(tab) == [
      "Passing begins at 17 out of 30.",
      "31,830 of 61,400 students (51.8%) would be Proficient or Advanced.",
      reason,
    ]
    expect tab.texts(css(".finding.level-proficient .facts > *"))[..4]
      == ["Proficient", "17", reason, "The proposal was 15"]
    expect says_unsupported(tab, ".finding") == [false, true, false]
    expect says_unsupported(tab, ".total") == [false, true, true, false]
  }

  tab.click("Withdraw")
  expect flags_nothing(tab)
}

test "an adopted cutoff keeps its support as far as its near papers reach, and no further" {
  tab = open_rough_example()
  for cutoffs in [Cutoffs(5, 14, 27), Cutoffs(10, 16, 21)] {
    adopt(tab, cutoffs)
    expect flags_nothing(tab)
  }

  adopt(tab, Cutoffs(7, 13, 25))
  reason = "13 is unsupported, since {none_over("Proficient")}."
  expect headline(tab)[2..] == [reason] and tab.has_text(css(".finding.level-proficient"), reason)
}

test "Basic and Advanced are flagged on their cards, in the totals and on the tab" {
  tab = open_rough_example()
  adopt(tab, Cutoffs(2, 15, 29))
  for (level, cutoff) in [("Basic", 2), ("Advanced", 29)] {
    expect tab.has_text(
      css(".finding.level-{level.lower_ascii()}"),
      "{cutoff} is unsupported, since {none_under(level)}, and {none_over(level)}.",
    )
  }

  expect says_unsupported(tab, ".results > header, .finding") == [false, true, false, true]
  expect says_unsupported(tab, ".total") == [true, true, true, true]
  tab.click("Next round")
  end_after_one(tab)
  expect first_tab(tab) == "Round 1: 2? · 15 · 29? adopted"
}

test "adopted placeholders keep their question marks on the tab" {
  tab = open_thin_example()
  for button in ["Adopt", "Pinpoint Basic"] { tab.click(button) }
  end_after_one(tab)
  expect first_tab(tab) == "Round 1: 1? · 15 · 30? adopted"
}
