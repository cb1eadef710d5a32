// Everything that a finished round found, or a round and its pinpointings so far.
import csv
import ./chance { Seed }
import ./influence { Influence, measure }
import ./levels { Boundary }
import ./panel { Panel }
import ./eight_papers { EightPapers }
import ./proposal { Proposal, propose }
import ./sitting { EndedSitting, Sitting }
import ./verdicts { Sample, Verdict }

const tries_a_boundary = 2

pub data Report {
  panel: Panel,
  seed: Seed,
  sittings: List<EndedSitting>,  // The round, and then each of its pinpointings.
  verdicts: List<Verdict>,
  proposal: Proposal,
  influences: List<Influence>,
}

// The report has each verdict of its sittings once and no other, their proposal, and each seat's
// influence on that.
spec fn Report.is_whole(self) -> Bool {
  @sittings.first() is some(round)
    and (@panel, @seed) == (round.panel, round.seed)
    and @verdicts == @sittings.flat_map(it => it.verdicts)
    and @proposal == propose(@verdicts)
    and @influences.size == @panel.members.size
    and every seat, found in @influences { found == measure(@verdicts, @proposal, seat) }
}

pub fn Report.new(sittings: [EndedSitting]) -> Report {
  require not sittings.is_empty()
  claim result.sittings == sittings and result.is_whole()

  round = sittings[0]
  verdicts = sittings.flat_map(it => it.verdicts)
  whole = propose(verdicts)
  influences = List.filled_by(round.panel.members.size, seat => measure(verdicts, whole, seat))
  Report { panel: round.panel, seed: round.seed, sittings, verdicts, proposal: whole, influences }
}

// The sittings are the one that was held at this position, and those before it back to the nearest
// that wasn't a pinpointing.
spec fn lead_up_to(sittings: [EndedSitting], held: [Sitting], at: Int) -> Bool {
  from = at + 1 - sittings.size
  0 <= from <= at and (from == 0 or sittings[0].eight is none) and every step, sitting in sittings {
    held[from + step].reveal() == sitting and (step == 0 or sitting.eight is not none)
  }
}

// A report for each round and pinpointing so far. While the latest is open there are none, since
// even an earlier one's marked papers would give scores away.
pub fn reports_on(earlier: [Sitting], latest: Sitting) -> List<Report> {
  claim result.is_empty() == not latest.has_ended
  claim if latest.reveal() is some(shown) {
    result.last() is some(last)
      and last.sittings.last() == shown
      and if shown.eight is none { last.sittings.size == 1 }
  }

  claim every report in result { report.is_whole() }

  // None is left out or out of order, and each counts its own round up to that point.
  claim if latest.has_ended and earlier.all(sitting => sitting.has_ended) {
    result.size == earlier.size + 1
      and every at, report in result { lead_up_to(report.sittings, earlier + [latest], at) }
  }

  if not latest.has_ended { return [] }
  held = earlier + [latest]
  var reports = List<Report>(), sittings = List<EndedSitting>()
  for done, sitting in held {
    invariant if held.all(it => it.has_ended) {
      reports.size == done
        and (if done == 0 { sittings.is_empty() } else { lead_up_to(sittings, held, done - 1) })
        and every at, report in reports { lead_up_to(report.sittings, held, at) }
    }

    shown = sitting.reveal() else continue
    if shown.eight is none { sittings.clear() }
    sittings.push(shown)
    reports.push(Report(sittings))
  }

  reports
}

// This is 0 for a round's own report, and then 1, 2 and so on.
pub fn Report.pinpointing_count(self) -> Size { @sittings.size - 1 }

// The papers of the pinpointing that led to this report. A round's own report has none.
pub fn Report.latest_eight(self) -> EightPapers? { @sittings.last()?.eight }

// These are the verdicts of every sitting but the last.
pub fn Report.verdicts_before_latest(self) -> List<Verdict> {
  @sittings[..@sittings.size - 1].flat_map(it => it.verdicts)
}

pub fn Report.times_pinpointed(self, boundary: Boundary) -> Size {
  @sittings.count(it => it.eight?.boundary == boundary)
}

pub fn Report.can_pinpoint(self, boundary: Boundary) -> Bool {
  @times_pinpointed(boundary) < tries_a_boundary
}

// The papers for a new pinpointing, unless the boundary has had its two.
pub fn Report.next_eight(self, boundary: Boundary) -> EightPapers? {
  claim (result is none) == (@sittings.count(it => it.eight?.boundary == boundary) >= 2)
  claim if result is some(eight) {
    eight.boundary == boundary
      and eight.seed == @seed
      and eight.is_around(@proposal.cutoffs.at(boundary))
  }

  // The panel has judged none of them, and no report has shown it their scores.
  claim if result is some(eight) {
    eight.avoids(@verdicts.map(it => it.sample)) and every sitting in @sittings {
      if sitting.eight is some(earlier) { eight.avoids(earlier.papers) }
    }
  }

  if not @can_pinpoint(boundary) { return none }
  var known: List<Sample> = @verdicts.map(verdict => verdict.sample)
  for done, sitting in @sittings {
    invariant every verdict in @verdicts { known.has(verdict.sample) }
    invariant every passed in @sittings[..done] {
      if passed.eight is some(earlier) {
        every paper in earlier.papers { known.has(paper) }
      }
    }

    if sitting.eight is some(earlier) { known += earlier.papers }
  }

  EightPapers(boundary, @proposal.cutoffs.at(boundary), @seed, known)
}

pub fn Report.name(self, seat: Size) -> Text { @panel.members[seat].name }

pub fn Report.simulated_verdicts(self) -> Size {
  @verdicts.count(verdict => not @panel.members[verdict.seat].is_person())
}

// A row for each verdict, in the order that they were given, so that the fit can be checked
// elsewhere. A score and a version together name one paper. Only a pinpointing's report has a
// column to say which sitting each is from.
pub fn Report.verdicts_as_csv(self) -> Text {
  is_pinpointed = @pinpointing_count() > 0
  var headings: List<Text> = ["Panelist", "Kind", "Score", "Version", "Verdict"]
  if is_pinpointed { headings.push("Pinpointing") }

  var writer = csv.Writer.for_people(',', columns: [:words])
  writer.write_row(headings)
  for number, sitting in @sittings {
    for verdict in sitting.verdicts {
      (member, sample) = (@panel.members[verdict.seat], verdict.sample)
      var cells: List<Text> = [
        member.name,
        member.reader.title,
        "{sample.score}",
        "{sample.version + 1}",
        verdict.level.title,
      ]
      if is_pinpointed { cells.push("{number}") }
      writer.write_row(cells)
    }
  }

  "\u{feff}{writer.take_text()}"  // Excel needs this mark to read the names as UTF-8.
}
