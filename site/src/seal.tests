// Scores stay hidden until the round or pinpointing ends. These tests don't guess what a leak would
// look like. They play one on different papers, and expect only the students' own answers to
// differ.
import json
import test_tabs { BrowserTab, css, open_tab }
import ./papers/questions { Question, full_marks }
import ./rules/chance { Seed }
import ./rules/examples { round_of }
import ./rules/levels { Level, Score }
import ./rules/panel { Reader }
import ./testing/acting { give }
import ./testing/saves { open_report, save_study }
import ./testing/screen { answers, mark }

with test_tabs

// The attributes that a person could see, hover over or have read aloud.
const telling: List<Text> = [
  "class", "style", "title", "data-tip", "aria-label", "aria-description", "alt", "value",
]

// Opens a second round. Its papers and the first round's cutoffs both depend on the seed.
fn open_second_round(readers: [Reader], seed: Seed) -> BrowserTab {
  var first = round_of([:erratic], seed: seed)
  first.end()
  (earlier, current) = (json.encode(first), json.encode(round_of(readers, seed: seed + 100)))
  tab = open_tab("/", browser: "seed {seed}")
  save_study(tab, "\{\"earlier\": [{earlier}], \"current\": {current}}")
  tab
}

// Handwriting differs from paper to paper, so it may have just the attributes that draw it.
fn expect_plain_handwriting(tab: BrowserTab, path: Str) {
  for name in telling {
    allowed = match name {
      "class" => "[class='line'], [class='sketch'], [class='sr-only answer']"
      "style" => ".line > svg"
      "aria-label" => ".sketch"
      else => ":not(*)"
    }

    expect tab.count(css("{path} [{name}]:not({allowed})")) == 0
  }
}

// Lists these attributes of an element and of all that's in it, apart from the handwriting.
fn attributes(tab: BrowserTab, path: Str, names: [Text]) -> List<Text> {
  var found = names.filter_map(name => "{name}={try tab.attribute(css(path), name)}")
  if found.any(it => it.starts_with("class=written ")) {
    expect_plain_handwriting(tab, path)
    return found.filter(it => not [0, 1, 2].any(pencil => it == "class=written pencil-{pencil}"))
  }

  for child in 1..=tab.count(css("{path} > *")) {
    found += attributes(tab, "{path} > :nth-child({child})", names)
  }

  found
}

// An answer is only left out if it's a student's, word for word, so nothing can hide in one.
fn without_answers(tab: BrowserTab) -> Text {
  var text = tab.texts(css("body")).join("")
  for at, words in answers(tab) {
    written = List.filled_by(full_marks + 1, points => Question.all[at].answers(points)).flatten()
    if written.any(answer => answer.words.replace("\n", " ") == words) {
      key = "Key: {questions.right_answer(Question.all[at])}"
      text = text.replace("{key} {words}", key)
    }
  }

  text
}

// All that one tab has shown, and the scores of the papers that were on it.
data Watched { shown: List<Text> = [], scores: List<Score> = [] }

fn Watched.look(edit self, tab: BrowserTab) {
  @shown += [tab.title(), tab.address(), without_answers(tab)]
  if not answers(tab).is_empty() { @scores.push(mark(tab)) }
}

// This is slow, so it's done once for each kind of screen.
fn Watched.look_closely(edit self, tab: BrowserTab) {
  @look(tab)
  @shown += attributes(tab, "body", telling.filter(name => tab.count(css("[{name}]")) > 0))
}

fn expect_alike(worlds: [Watched]) {
  for world in worlds[1..] {
    for at, shown in world.shown { expect shown == worlds[0].shown.get(at) }
    expect world.shown.size == worlds[0].shown.size
  }

  // A score that was the same in every world could have been shown unnoticed.
  expect not worlds[0].scores.is_empty()
  for at, score in worlds[0].scores { expect worlds.any(world => world.scores[at] != score) }
}

fn judge_every_paper(seed: Seed) -> Watched {
  tab = open_second_round([:strict, :person, :erratic], seed)
  var watched = Watched {}
  for paper in 0..12 {
    watched.look(tab)
    give(tab, Level.all[paper % 4])
  }

  expect tab.is_visible("Break the seals")
  watched.look_closely(tab)
  tab.click("Take back")
  watched.look_closely(tab)
  watched
}

test "from the first paper until the seals are broken, the screen says nothing of the scores" {
  set_time_limit(120s)
  expect_alike([1, 2, 3].map(seed => judge_every_paper(u32(seed))))
}

fn pass_the_screen(seed: Seed) -> Watched {
  tab = open_second_round([:person, :lenient, :person], seed)
  var watched = Watched {}
  watched.look(tab)
  tab.click("Start my turn")
  give(tab, :basic, times: 4)
  watched.look_closely(tab)
  tab.click("Start my turn")
  watched.look(tab)
  tab.click("End early")
  watched.look_closely(tab)
  watched
}

test "passing the screen on, or asking to end early, says nothing of the scores" {
  set_time_limit(120s)
  expect_alike([1, 2, 3].map(seed => pass_the_screen(u32(seed))))
}

// Each cutoff has eight scores of its own, and a different report behind it.
fn pinpoint_around(cutoff: Score) -> Watched {
  calls: List<(Score, Level)> = [(cutoff - 1, :basic), (cutoff, :proficient)]
  tab = open_report(["Ana", "Ben"], calls, browser: "cutoff {cutoff}")
  tab.click("Pinpoint Proficient")
  var watched = Watched {}
  for _ in 0..4 {
    watched.look(tab)
    tab.click("Start my turn")
    for level in Level.all {
      watched.look(tab)
      give(tab, level)
    }
  }

  expect tab.is_visible("Break the seals") and tab.is_visible("Pinpointing Proficient")
  watched.look_closely(tab)
  for button in ["Take back", "End early"] { tab.click(button) }
  watched.look_closely(tab)
  watched
}

test "an open pinpointing says nothing of its scores, or of the report that it began from" {
  set_time_limit(120s)
  expect_alike([pinpoint_around(6), pinpoint_around(23)])
}
