import test_tabs { css }
import ../rules/examples { judged }
import ../rules/levels { Cutoffs, Level }
import ../rules/panel { Panel }
import ../rules/proposal { propose }
import ../testing/acting { end_after_one, give, open_with }
import ../testing/example_reports { open_thin_example, open_worked_example }
import ../testing/saves { open_report }
import ../testing/screen { cutoffs, mark }
import ../testing/wording { none_over, none_under }

with test_tabs

test "the report gives each cutoff, its evidence, and who moves it most" {
  tab = open_worked_example()
  expect tab.texts(css("h1")) == ["Passing begins at 18 out of 30."]
  expect tab.is_visible("28,407 of 61,400 students (46.3%) would be Proficient or Advanced.")
  expect tab.texts(css(".finding p")) == [
    "8",
    "4 verdicts on lower scores, 20 from here up.",
    "Moves 4 points without Cy.",
    "18",
    "12 verdicts on lower scores, 12 from here up.",
    "Moves 3 points without Ana or Ben or Cy.",
    "25",
    "19 verdicts on lower scores, 5 from here up.",
    "Moves 3 points without Ben.",
  ]
}

test "a boundary without judged papers on both sides is reported as unsupported" {
  tab = open_thin_example()
  expect cutoffs(tab) == ["Unsupported", "15", "Unsupported"]
  expect tab.has_text(
    css(".finding.level-basic"),
    "no score low enough to fall short of Basic. A placeholder of 1 stands",
  )
  expect tab.has_text(
    css(".finding.level-advanced"),
    "no score high enough for Advanced. A placeholder of 30 stands",
  )
  expect tab.is_visible("Loses its support without Ana.")
}

test "a cutoff that was moved to keep the order says so" {
  tab = open_report(["Ana"], [(11, :below_basic), (19, :proficient)])
  expect cutoffs(tab) == ["14", "15", "Unsupported"]
  expect tab.has_text(css(".finding.level-basic"), "The verdicts point to 15")
}

test "when all three cutoffs collide, Basic and Advanced give way" {
  tab = open_report(
    ["Ana"],
    [(12, :below_basic), (14, :below_basic), (15, :advanced), (18, :advanced)],
  )
  expect cutoffs(tab) == ["14", "15", "16"]
  expect Boundary.all.map(it => tab.has_text(css(".finding.level-{it.name}"), "point to 15,"))
    == [true, false, true]
  expect tab.texts(css(".total .count"))
    == ["19,778 32.2%", "3,144 5.1%", "3,277 5.3%", "35,201 57.3%"]
}

test "the cutoffs reproduce every verdict of a panelist who holds to one standard" {
  tab = open_with(["Ana"])
  standard = Cutoffs(7, 16, 25)
  var scores = List<Score>()
  for _ in 0..12 {
    scores.push(mark(tab))
    give(tab, standard.level_of(mark(tab)))
  }

  tab.click("Break the seals")
  shown = cutoffs(tab).map(text => text.to_int() else panic("all are supported"))
  found = Cutoffs(shown[0], shown[1], shown[2])
  expect scores.all(score => found.level_of(score) == standard.level_of(score))
}

test "a cutoff that was moved past its evidence is only a placeholder" {
  tab = open_report(["Ana"], [(14, :below_basic), (15, :advanced)])
  expect tab.texts(css("h1")) == ["Passing begins at 15 out of 30."]
  expect cutoffs(tab) == ["Unsupported", "15", "Unsupported"]
  expect tab.has_text(css(".finding.level-advanced"), "its evidence. A placeholder of 16 stands")
  expect tab.texts(css(".flag")) == ["15"]
}

test "there's no passing score if the end of the scale moves Proficient past its evidence" {
  tab = open_report(["Ana"], [(29, :below_basic), (30, :advanced)])
  expect tab.texts(css("h1")) == ["This round can't say where passing begins."]
  expect tab.texts(css(".lede"))
    == ["Making room for the other levels moved Proficient past its evidence."]
  expect cutoffs(tab) == ["Unsupported", "Unsupported", "30"]
  expect tab.has_text(
    css(".finding.level-proficient"),
    "past its evidence. A placeholder of 29 stands",
  )
  expect tab.texts(css(".flag")) == ["30"]
}

test "a cutoff that either panelist would have set alone is said to stay put" {
  turn: List<(Score, Level)> = [(4, :below_basic), (10, :basic), (20, :proficient), (28, :advanced)]
  tab = open_report(["Ana", "Ben"], turn + turn[..3])
  expect cutoffs(tab) == ["7", "15", "24"]
  expect tab.texts(css(".finding p:last-of-type")) == [
    "Stays put without any one panelist.",
    "Stays put without any one panelist.",
    "Loses its support without Ana.",
  ]
}

test "the headline doesn't say that papers are missing when they were outvoted" {
  tab = open_report(["Ana"], [(5, :basic), (12, :proficient), (20, :basic), (25, :basic)])
  expect tab.texts(css(".lede"))
    == ["On balance, the panel found no score high enough for Proficient."]
}

test "a panel that judged nothing isn't said to have found anything" {
  tab = open_report(["Ana"], [])
  expect tab.texts(css(".finding.level-basic p:last-of-type"))
    == ["No paper was judged. A placeholder of 28 stands in, so that every score has a level."]
}

// Whether the verdicts bear out this reason for having no passing score. It only uses the curves to
// learn where the placeholder is.
fn is_true_reason(reason: Str, calls: [(Score, Level)]) -> Bool {
  passes = calls.filter(((_, level)) => level is :proficient | :advanced).map(it => it.0)
  misses = calls.filter(((_, level)) => level is :below_basic | :basic).map(it => it.0)
  scores = passes + misses
  if scores.is_empty() { return reason == "No paper was judged." }

  cutoff = propose(judged(calls)).cutoffs.proficient
  if scores.all(from => passes.count(it => it >= from) < misses.count(it => it >= from)) {
    reason == "On balance, the panel found no score high enough for Proficient."
  } else if scores.all(to => passes.count(it => it <= to) >= misses.count(it => it <= to)) {
    reason == "On balance, the panel found no score low enough to fall short of Proficient."
  } else if misses.all(it => it >= cutoff) or passes.all(it => it < cutoff) {
    reason == "Making room for the other levels moved Proficient past its evidence."
  } else {
    var lacks = List<Text>()
    if not misses.any(it => cutoff - it is 1..=5) { lacks.push(none_under("Proficient")) }
    if not passes.any(it => it - cutoff is 0..=5) { lacks.push(none_over("Proficient")) }
    reason == "The cutoff would be {cutoff}, but {lacks.join(", and ")}."
  }
}

test "whenever there's no passing score, the headline and the card give the true reason" {
  set_time_limit(120s)
  scores: List<Score> = [14, 15, 20]
  levels: List<Level?> = [none, :below_basic, :basic, :proficient]
  given = [each(levels), each(levels), each(levels)]
  calls = [0, 1, 2].filter_map(at => (scores[at], try given[at]))
  tab = open_report(["Ana"], calls)
  if tab.is_visible("This round can't say where passing begins.") {
    [reason] = tab.texts(css(".lede")) else panic("there is one line under the headline")
    expect is_true_reason(reason, calls) and tab.has_text(css(".finding.level-proficient"), reason)
  }
}

// This draws no page, so it can try many more rounds.
test "the reason for having no passing score is true of distant papers, and at the scale's ends" {
  scores: List<Score> = [0, 1, 12, 18, 29, 30]
  levels: List<Level?> = [none, :basic, :proficient]
  given = [each(levels), each(levels), each(levels), each(levels), each(levels), each(levels)]
  calls = [0, 1, 2, 3, 4, 5].filter_map(at => (scores[at], try given[at]))
  verdicts = judged(calls)
  report = Report {
    panel: Panel { members: [], length: :short },
    seed: 0,
    sittings: [],
    verdicts,
    proposal: propose(verdicts),
    influences: [],
  }

  if report.proposal.supported(:proficient) is none {
    expect explain_proposed(report, :proficient) is some(reason) and is_true_reason(reason, calls)
  }
}

test "students who scored what the panel called Proficient don't fail to make room for Basic" {
  tab = open_report(["Ana"], [(14, :below_basic), (15, :proficient), (20, :proficient)])
  expect tab.texts(css("h1")) == ["Passing begins at 15 out of 30."]
  expect tab.texts(css(".lede"))
    == ["38,478 of 61,400 students (62.7%) would be Proficient or Advanced."]
  expect cutoffs(tab) == ["Unsupported", "15", "Unsupported"]
  expect tab.has_text(css(".finding.level-basic"), "past its evidence. A placeholder of 14 stands")
  expect tab.has_text(css(".finding.level-advanced"), "A placeholder of 30 stands")
}

test "if the scale has no room and passing has to move, the headline says so as its card does" {
  tab = open_report(["Ana"], [(27, :basic), (29, :basic), (30, :proficient)])
  moved = "The verdicts point to 30, but that would leave a level with no scores."
  expect tab.texts(css("h1")) == ["Passing begins at 29 out of 30."]
  expect tab.texts(css(".lede"))
    == ["861 of 61,400 students (1.4%) would be Proficient or Advanced.", moved]
  expect tab.has_text(css(".finding.level-proficient"), moved)
}

test "one distant paper on each side supports nothing" {
  tab = open_report(["Ana"], [(0, :below_basic), (30, :advanced)])
  expect tab.texts(css("h1")) == ["This round can't say where passing begins."]
  expect tab.texts(css(".lede"))
    == ["The cutoff would be 15, but {none_under("Proficient")}, and {none_over("Proficient")}."]
  for (level, placeholder) in [("Basic", 14), ("Proficient", 15), ("Advanced", 16)] {
    expect tab.texts(css(".finding.level-{level.lower_ascii()} p")) == [
      "Unsupported",
      "The cutoff would be {placeholder}, but {none_under(level)}, and {none_over(level)}. "
        + "A placeholder of {placeholder} stands in, so that every score has a level.",
    ]
  }

  expect tab.texts(css(".total .note")) == List.filled(4, Text("Rests on an unsupported boundary."))
  expect tab.count(css(".bar.unsupported")) == 31 and tab.count(css(".flag")) == 0
  tab.click("Next round")
  end_after_one(tab)
  expect tab.is_visible("Round 1: ? · ? · ?")
}

test "a paper that's exactly five points away is near enough" {
  tab = open_report(["Ana"], [(10, :basic), (20, :proficient)])
  expect tab.texts(css("h1")) == ["Passing begins at 15 out of 30."]
}

test "the headline and the card name just the side that lacks a near paper" {
  far_under: List<(Score, Level)> = [(9, :basic), (20, :proficient)]
  far_over: List<(Score, Level)> = [
    (12, :basic), (12, :basic), (12, :proficient), (30, :proficient),
  ]
  (calls, placeholder, lack) =
    each((far_under, 15, none_under("Proficient")), (far_over, 17, none_over("Proficient")))
  tab = open_report(["Ana"], calls)
  reason = "The cutoff would be {placeholder}, but {lack}."
  expect tab.texts(css("h1")) == ["This round can't say where passing begins."]
  expect tab.texts(css(".lede")) == [reason]
  expect tab.has_text(
    css(".finding.level-proficient"),
    "{reason} A placeholder of {placeholder} stands",
  )
}

test "on a desktop, the Pinpoint buttons line up, however much each card says" {
  set_time_limit(120s)
  tab = open_report(["Ana"], [(11, :below_basic), (19, :proficient)])
  for width in [900, 1280] {
    tab.resize(width, 800)
    heights = tab.bounding_boxes(css(".offer button")).map(box => box.y)
    expect heights == List.filled(3, heights[0])
  }
}
