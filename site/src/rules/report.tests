import json
import ./examples { words }
import ./panel { Panelist }

const pair = Panel {
  members: [Panelist { name: "Ana", reader: :person }, Panelist { name: "Bo", reader: :erratic }],
  length: :short,
}

// Ana calls up to this many papers Basic, and then ends the sitting. One with no verdicts can only
// have been saved by an earlier version of the page.
fn sit(seed: Seed, papers: Int, eight: EightPapers? = none) -> Sitting {
  var sitting = Sitting.begin(pair, seed, eight: eight) else panic("the panel is valid")
  for _ in 0..papers {
    if sitting.desk() is some(desk) { sitting.judge(desk, :basic) }
  }

  if papers == 0 {
    saved = json.encode(sitting).replace(`"has_ended":false`, `"has_ended":true`)
    return json.try_decode<Sitting>(saved) else panic("an empty round still opens")
  }

  sitting.end()
  sitting
}

fn reports_of(held: [Sitting]) -> List<Report> {
  reports_on(held[..held.size - 1], held[held.size - 1])
}

type Papers = Int where 0 <= it <= 8

// A step with no boundary is a new round.
test "each report counts just its round so far, and leaves the earlier ones alone" (
  seed: u16,
  steps: [(Boundary?, Papers); 8],
) {
  set_time_limit(120s)
  var held: List<Sitting> = [sit(seed, 4)]
  var reports = reports_of(held), pinpointed = List<Boundary>()
  var counted = copy reports[0].verdicts
  var shown = counted.map(it => words(seed, it.sample))
  for at, (choice, papers) in steps {
    luck = u32(seed + at + 1)
    var eight: EightPapers? = none
    if choice is some(boundary) {
      eight = reports[reports.size - 1].next_eight(boundary)
      expect (eight is none) == (pinpointed.count(it => it == boundary) == 2)
      dealt = eight else continue
      fresh = dealt.papers.map(paper => words(dealt.seed, paper))
      expect not fresh.any(paper => shown.has(paper))
      shown += fresh
      pinpointed.push(boundary)
    } else {
      (counted, shown, pinpointed) = ([], [], [])
    }

    held.push(sit(luck, papers, eight: eight))
    sitting = held[held.size - 1].reveal() else panic("it has ended")
    counted += sitting.verdicts
    shown += sitting.verdicts.map(it => words(sitting.seed, it.sample))
    now = reports_of(held)
    expect now[..now.size - 1] == reports and now.last()?.verdicts == counted
    expect now.last()?.seed == sitting.seed
    reports = now
  }
}

test "only a pinpointing's download has the last column, which counts across the boundaries" {
  var held: List<Sitting> = [sit(1, 1)]
  for boundary in [Boundary.advanced, Boundary.basic] {
    held.push(sit(2, 2, eight: reports_of(held).last()?.next_eight(boundary)))
  }

  files = reports_of(held).map(report => report.verdicts_as_csv().lines().map(it => Text(it)))
  expect reports_of(held).all(report => report.verdicts_as_csv().starts_with("\u{feff}"))
  header = "Panelist,Kind,Score,Version,Verdict"
  expect files.map(lines => lines[0]) == [header, "{header},Pinpointing", "{header},Pinpointing"]
  expect files[2][1] == "{files[0][1]},0" and files[2][..4] == files[1]
  expect files[2][1..].map(line => Text(line.cut_last(',').1 else "")) == ["0", "1", "1", "2", "2"]
}
