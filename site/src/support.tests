// Whether nudged and adopted cutoffs are shown as supported. The rough example proposes 7, 15 and
// 25, and the thin one only a Proficient of 15.
import json
import test_tabs { BrowserTab, css, open_tab, role }
import ./rules/examples { judged }
import ./rules/levels { Boundary, Cutoffs, Level, Score }
import ./rules/proposal { propose }
import ./testing/acting { end_after_one, nudge_to }
import ./testing/example_reports { open_rough_example, open_thin_example, pinpoint_at_17 }
import ./testing/saves { open_report, save_study, saved_round }
import ./testing/screen { headline, nudges, report_tabs }
import ./testing/wording { none_over, none_under }

with test_tabs

fn says_unsupported(tab: BrowserTab, parts: Str) -> List<Bool> {
  tab.texts(css(parts)).map(text => text.lower_ascii().contains("unsupported"))
}

fn flags_nothing(tab: BrowserTab) -> Bool {
  says_unsupported(tab, ".results > header, .findings, .totals") == [false, false, false]
}

fn adopt(tab: BrowserTab, cutoffs: Cutoffs) {
  nudge_to(tab, cutoffs)
  tab.click("Adopt")
}

test "the totals warn of a nudge past the evidence, and the headline and card once it's adopted" {
  set_time_limit(120s)
  tab = open_rough_example()
  before = tab.texts(css("h1, .lede, .finding"))
  nudge_to(tab, Cutoffs(7, 17, 25))
  expect tab.texts(css(".total .count"))[1..3] == ["25,680 41.8%", "24,753 40.3%"]
  expect says_unsupported(tab, ".total") == [false, true, true, false]
  expect tab.count(css(".bar.unsupported")) == 18
    and tab.texts(css("h1, .lede, .finding")) == before

  tab.click("Adopt")
  shown = tab.screen()
  tab.reload()
  expect tab.screen() == shown
  reason = "17 is unsupported, since {none_under("Proficient")}."
  for is_printing in [true, false] {
    tab.set_printing(is_printing)
    expect headline(tab) == [
      "Adopted",
      "Passing begins at 17 out of 30.",
      "31,830 of 61,400 students (51.8%) would be Proficient or Advanced.",
      reason,
    ]
    expect tab.texts(css(".finding.level-proficient .facts > *"))[..4]
      == ["Proficient", "17", reason, "The proposal was 15"]
    expect says_unsupported(tab, ".finding") == [false, true, false]
    expect says_unsupported(tab, ".total") == [false, true, true, false]
  }

  tab.click("Withdraw")
  expect flags_nothing(tab)
}

test "an adopted cutoff keeps its support as far as its near papers reach, and no further" {
  tab = open_rough_example()
  for cutoffs in [Cutoffs(5, 14, 27), Cutoffs(10, 16, 21)] {
    adopt(tab, cutoffs)
    expect flags_nothing(tab)
  }

  adopt(tab, Cutoffs(7, 13, 25))
  reason = "13 is unsupported, since {none_over("Proficient")}."
  expect headline(tab)[3..] == [reason] and tab.has_text(css(".finding.level-proficient"), reason)
}

test "an unsupported Basic or Advanced is flagged on its card, the totals and the report's tab" {
  tab = open_rough_example()
  adopt(tab, Cutoffs(2, 15, 29))
  for (level, cutoff) in [("Basic", 2), ("Advanced", 29)] {
    expect tab.has_text(
      css(".finding.level-{level.lower_ascii()}"),
      "{cutoff} is unsupported, since {none_under(level)}, and {none_over(level)}.",
    )
  }

  expect says_unsupported(tab, ".results > header, .finding") == [false, true, false, true]
  expect says_unsupported(tab, ".total") == [true, true, true, true]
  tab.click("Next round")
  end_after_one(tab)
  expect report_tabs(tab)[0] == "Round 1: 2? · 15 · 29? adopted"
}

test "adopted placeholders keep their question marks on the report's tab" {
  tab = open_thin_example()
  for button in ["Adopt", "Pinpoint Basic"] { tab.click(button) }
  end_after_one(tab)
  expect report_tabs(tab)[0] == "Round 1: 1? · 15 · 30? adopted"
}

test "near papers don't support an adopted cutoff whose proposal is unsupported" {
  tab = open_report(["Ana"], [(5, :basic), (12, :proficient), (20, :basic), (25, :basic)])
  adopt(tab, Cutoffs(1, 9, 30))
  reason = "9 is unsupported, since the verdicts support no proposal for Proficient."
  expect headline(tab)[3] == reason and tab.has_text(css(".finding.level-proficient"), reason)
}

// A plain model of support, from the rule's words.
fn is_supported(calls: [(Score, Level)], cutoffs: Cutoffs, boundary: Boundary) -> Bool {
  papers = calls.map(((score, level)) => (score - cutoffs.at(boundary), Int(level) > Int(boundary)))
  propose(judged(calls)).supported(boundary) is not none
    and papers.any(it => it is (-5..=-1, false))
    and papers.any(it => it is (0..=5, true))
}

type Shift = Int where -6 <= it <= 6

// Most verdicts follow one standard, since few rounds that are wholly random support anything.
test "wherever a report shows cutoffs, it flags just those that lack support" (
  gaps: [Shift; 6],
  strays: [(Score, Level)?; 2],
  shifts: [Shift; 3]?,
) {
  set_time_limit(120s)
  standard = Cutoffs(8, 15, 23)
  scores: List<Score> = List.filled_by(6, at => standard.at(Boundary.all[at / 2]) + gaps[at])
  calls = scores.map(score => (score, standard.level_of(score))) + strays.filter_map(it => it)
  proposed = propose(judged(calls)).cutoffs
  adopted = shifts.map(
    it => Cutoffs(proposed.basic + it[0], proposed.proficient + it[1], proposed.advanced + it[2])
  )

  round = saved_round(["Ana"], calls)
  adoptions = adopted.map(it => "[1, {json.encode(it)}]") else ""
  tab = open_tab("/")
  save_study(tab, "\{\"earlier\": [{round}], \"current\": {round}, \"adoptions\": [{adoptions}]}")

  lacks = Boundary.all.map(it => not is_supported(calls, adopted else proposed, it))
  expect says_unsupported(tab, ".finding") == lacks
  expect headline(tab).any(it => it.contains("unsupported") or it.contains("can't say")) == lacks[1]
  expect report_tabs(tab)[1].split_text(" · ").map(it => it.has('?')) == lacks
  expect says_unsupported(tab, ".total")
    == [lacks[0], lacks[0] or lacks[1], lacks[1] or lacks[2], lacks[2]]
}

fn dashed_cards(tab: BrowserTab) -> List<Text> { tab.texts(css(".finding.unsupported h2")) }

const adopted_at_17 = "Round 1: 7 · 17? · 25 adopted"
const pinpointed_at_17 = "Round 1, Proficient pinpointed: 7 · 17 · 25"

test "a pinpointing that supports an adopted cutoff leaves it flagged on the earlier report" {
  tab = open_rough_example()
  nudge_to(tab, Cutoffs(7, 17, 25))
  expect dashed_cards(tab).is_empty()
  tab.click("Adopt")
  expect dashed_cards(tab) == ["Proficient"]

  _ = pinpoint_at_17(tab)
  expect report_tabs(tab) == [adopted_at_17, pinpointed_at_17]
  expect flags_nothing(tab)
    and dashed_cards(tab).is_empty()
    and tab.count(css(".bar.unsupported")) == 0
  tab.click(role(:tab, adopted_at_17))
  expect dashed_cards(tab) == ["Proficient"]
  expect says_unsupported(tab, ".results > header, .finding") == [true, false, true, false]
  expect says_unsupported(tab, ".total") == [false, true, true, false]
}

test "on an earlier report the totals follow a nudge, which is gone once another is chosen" {
  tab = open_rough_example()
  adopt(tab, Cutoffs(7, 17, 25))
  _ = pinpoint_at_17(tab)
  tab.click(role(:tab, adopted_at_17))
  tab.click("Lower the Proficient cutoff")
  expect says_unsupported(tab, ".total") == [false, false, false, false]
  expect tab.texts(css(".total.level-basic .note")) == ["3,277 more than proposed."]
  expect headline(tab)[3..] == ["17 is unsupported, since {none_under("Proficient")}."]

  for label in [pinpointed_at_17, adopted_at_17] { tab.click(role(:tab, label)) }
  expect nudges(tab) == [7, 17, 25]
}
