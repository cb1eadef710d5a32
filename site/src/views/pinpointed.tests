import test_tabs { BrowserTab, css, role }
import ../testing/acting { end_early, give, pinpoint, proficient_if }
import ../testing/example_reports {
  open_largest_report, open_rough_example, open_thin_example, pinpoint_at_17,
}
import ../testing/saves { open_report }
import ../testing/screen { answers, cutoffs, mark }

with test_tabs

fn move(tab: BrowserTab) -> Text { tab.texts(css(".pinpointed hgroup p")).join("") }

fn rows(tab: BrowserTab) -> List<Text> {
  width = tab.count(css(".pinpointed thead th"))
  tab.texts(css(".pinpointed tr > *")).chunks(width).map(cells => cells.join(" | "))
}

fn own_cutoffs(tab: BrowserTab) -> List<Text> { tab.texts(css(".own dt, .own dd, .own p")) }

test "just a pinpointing's own report has its move, its verdicts and each panelist's own cutoff" {
  tab = open_rough_example()
  expect tab.count(css(".pinpointed")) == 0
  _ = pinpoint_at_17(tab)
  moved = "Proficient stood at 15 before, and now stands at 17, so 6,648 students change sides."
  expect move(tab) == moved and own_cutoffs(tab) == ["Ana", "17", "Ben", "18"]
  expect rows(tab) == [
    "Paper | Ana | Ben",
    "Scored 11 | Basic | Basic",
    "Scored 12 | Basic | Basic",
    "Scored 13 | Basic | Basic",
    "Scored 14 | Basic | Basic",
    "Scored 15 | Basic | Basic",
    "Scored 16 | Basic | Basic",
    "Scored 17 | Proficient | Basic",
    "Scored 18 | Proficient | Proficient",
  ]

  _ = pinpoint(tab, "Proficient", (name, _) => proficient_if(name == "Ana"))
  expect move(tab)
    == "Proficient stood at 17 before, and now stands at 17, so no student changes sides."
  expect own_cutoffs(tab) == ["Ana", "13 or lower", "Ben", "over 20"]
  expect rows(tab)[1..] == List.filled_by(8, at => "Scored {13 + at} | Proficient | Basic")
  tab.click(role(:tab, "Round 1, Proficient pinpointed: 7 · 17 · 25"))
  expect move(tab) == moved and own_cutoffs(tab) == ["Ana", "17", "Ben", "18"]
}

test "an own cutoff follows the curve of verdicts that go back and forth" {
  tab = open_rough_example()
  _ = pinpoint(
    tab,
    "Proficient",
    (name, score) => proficient_if(
      if name == "Ana" { score is 13 | 16 | 17 | 18 } else { score is 12 | 14 | 16 | 18 }
    ),
  )
  expect tab.texts(css("h1")) == ["Passing begins at 16 out of 30."]
  expect move(tab)
    == "Proficient stood at 15 before, and now stands at 16, so 3,277 students change sides."
  expect own_cutoffs(tab) == ["Ana", "16", "Ben", "12"]
}

test "an own cutoff at either end of the scale names no score that doesn't exist" {
  tab = open_thin_example()
  tab.click("Adopt")
  lowest = pinpoint(tab, "Basic", (_, _) => :basic).map(it => Int(it.score))
  expect (lowest.min(), lowest.max()) == (some(0), some(7))
  expect own_cutoffs(tab) == ["Ana", "0", "Ben", "0"]
  expect tab.is_visible("Round 1: 1? · 15 · 30? adopted")

  highest = pinpoint(tab, "Advanced", (_, _) => :proficient).map(it => Int(it.score))
  expect (highest.min(), highest.max()) == (some(23), some(30))
  expect own_cutoffs(tab) == ["Ana", "no score is high enough", "Ben", "no score is high enough"]
}

test "a pinpointing can move another cutoff, but counts only the students who cross its own" {
  tab = open_rough_example()
  _ = pinpoint(tab, "Proficient", (_, it) => if it <= 13 {
    :below_basic
  } else {
    proficient_if(it >= 17)
  })

  expect cutoffs(tab) == ["14", "17", "25"]
  expect move(tab)
    == "Proficient stood at 15 before, and now stands at 17, so 6,648 students change sides."
}

test "no students are counted as changing sides of a boundary that was unsupported" {
  tab = open_report(["Ana"], [(0, :below_basic), (30, :advanced)])
  _ = pinpoint(tab, "Proficient", (_, score) => proficient_if(score >= 16))
  expect tab.is_visible("35,201 of 61,400 students (57.3%) would be Proficient or Advanced.")
  expect move(tab) == "Proficient was Unsupported before, and now stands at 16."
  expect cutoffs(tab) == ["Unsupported", "16", "Unsupported"]
  expect tab.has_text(css(".finding.level-basic"), "A placeholder of 6 stands")
  expect tab.has_text(css(".finding.level-advanced"), "A placeholder of 24 stands")
}

test "no students are counted as changing sides of a boundary that has lost its support" {
  tab = open_report(["Ana"], [(10, :basic), (20, :proficient)])
  _ = pinpoint(tab, "Proficient", (_, _) => :basic)
  _ = pinpoint(tab, "Proficient", (_, _) => :basic)
  expect move(tab) == "Proficient stood at 19 before, and is now Unsupported."
}

test "a pinpointing's papers open from its table as they were read, and so do its round's" {
  tab = open_rough_example()
  tab.click(css("[data-score='19'] .tile"))
  from_the_round = answers(tab)
  tab.click("Close")
  for reading in pinpoint_at_17(tab).filter(it => it.name == "Ben") {
    tab.click("Open the paper that scored {reading.score}")
    expect answers(tab) == reading.words and tab.count(css(".mark")) == 6
    expect tab.texts(css(".score")) == ["Score {reading.score}"]
    tab.click("Close")
  }

  tab.click(css("[data-score='19'] .tile"))
  expect answers(tab) == from_the_round
}

test "after an early end, nobody who fell short has a cutoff, and even an unread paper opens" {
  tab = open_rough_example()
  for button in ["Pinpoint Advanced", "Start my turn"] { tab.click(button) }
  var judged = List<Int>()
  for _ in 0..3 {
    judged.push(mark(tab))
    give(tab, :advanced)
  }

  (unread, score) = (answers(tab), mark(tab))
  end_early(tab, "pinpointing")
  expect own_cutoffs(tab)
    == ["Ana and Ben didn't judge all eight papers, and so have no cutoff of their own."]
  anas = List.filled_by(8, at => Text(if judged.has(21 + at) { "Advanced" } else { "Not judged" }))
  expect rows(tab)[1..] == List.filled_by(8, at => "Scored {21 + at} | {anas[at]} | Not judged")
  tab.click("Open the paper that scored {score}")
  expect answers(tab) == unread and tab.is_visible("Nobody judged this paper.")
}

test "someone who finished a pinpointing before its early end still has their own cutoff" {
  tab = open_rough_example()
  tab.click("Pinpoint Basic")
  for papers in [4, 4, 4, 3] {
    tab.click("Start my turn")
    give(tab, :basic, times: papers)
  }

  end_early(tab, "pinpointing")
  expect own_cutoffs(tab) == [
    "Ana",
    "3 or lower",
    "Ben didn't judge all eight papers, and so has no cutoff of their own.",
  ]
}

test "after the most pinpointings of the largest panel, the table fits a phone and a printout" {
  set_time_limit(120s)
  tab = open_largest_report(number => "W".repeat(23) + "{number}")
  for boundary in ["Proficient", "Proficient", "Advanced", "Advanced", "Basic", "Basic"] {
    for button in ["Pinpoint {boundary}", "Break the seals"] { tab.click(button) }
  }

  expect tab.is_visible("8 panelists · 640 verdicts, 640 simulated")
  for (width, is_printing) in [(360, false), (800, false), (680, true)] {
    tab.resize(width, 740)
    tab.set_printing(is_printing)
    boxes = tab.bounding_boxes(css(".pinpointed .swatch"))
    expect boxes.size == 64
      and boxes.all(box => box.width > 0.0 and box.x + box.width <= F64(width))
    expect not tab.overflows_horizontally(css(".pinpointed"))
    expect not tab.overflows_horizontally(css("[aria-label='Rounds']"))
  }
}
