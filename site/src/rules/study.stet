// All that a panel has done, as it's saved.
import json { Json }
import ./levels { Cutoffs, Level }
import ./report { reports_on }
import ./sitting { Desk, Sitting }
import ./standing { Standing }

// The sittings are in the order that they were held, so a pinpointing comes after its round.
pub type Study {
  pub readonly earlier: List<Sitting> = [],
  pub readonly current: Sitting? = none,
  adoptions: Map<Size, Cutoffs> = Map(),  // These go by the position of their report.
}
  // So each of these has a report, at the same position.
  claim @earlier.all(sitting => sitting.has_ended)
  // No adoption is waiting for a report to come, so a new one starts with none.
  claim every at, _ in @adoptions { @finished(at) is not none }
  // Adopted cutoffs change only by Adopt or Withdraw, and stay with the same verdicts.
  claim every pub method except [adopt, withdraw] { identical(@adoptions, old @adoptions) }
  claim every pub method {
    every at: Size {
      if (old self).finished(at) is some(sitting) { @finished(at) == sitting }
    }
  }

pub Study is Json

// The sitting that led to the report at this position.
spec fn Study.finished(self, at: Size) -> Sitting? {
  if at == @earlier.size and @current?.has_ended == true { @current } else { @earlier.get(at) }
}

pub fn Study.new() -> Study { Study {} }

pub fn Study.open(edit self, first: Sitting) {
  if @current is none { @current = first }
}

pub fn Study.follow_with(edit self, next: Sitting) {
  if @current is some(latest) and latest.has_ended {
    @earlier.push(latest)
    @current = next
  }
}

// Goes back to the last report, or to the form, from a sitting that was begun by mistake.
pub fn Study.cancel_sitting(edit self) {
  sitting = @current else return
  if sitting.has_ended or sitting.has_heard_from_a_person() { return }
  @current = @earlier.pop()
}

pub fn Study.sign_in(edit self, seat: Size) {
  if edit @current is some(sitting) { sitting.sign_in(seat) }
}

pub fn Study.judge(edit self, seen: Desk, level: Level) {
  if edit @current is some(sitting) { sitting.judge(seen, level) }
}

pub fn Study.take_back(edit self, seat: Size) {
  if edit @current is some(sitting) { sitting.take_back(seat) }
}

pub fn Study.end(edit self, meant: Sitting) {
  if edit @current is some(sitting) and sitting.is_same_as(meant) { sitting.end() }
}

pub fn Study.adopted(self, at: Size) -> Cutoffs? { @adoptions.get(at) }

// Every report so far, each with its own adoption. There are none while a sitting is open.
pub fn Study.standings(self) -> List<Standing> {
  latest = @current else return []
  var standings = List<Standing>()
  for report in take reports_on(@earlier, latest) {
    standings.push(Standing { report, adopted: @adopted(standings.size) })
  }

  standings
}

// Only the latest report takes an adoption, and not while a sitting is open.
pub fn Study.adopt(edit self, cutoffs: Cutoffs) {
  claim if @current?.has_ended == true { @adopted(@earlier.size) == cutoffs }
  claim @keeps_all_but_the_latest_adoption(old self)

  if @current?.has_ended == true { @adoptions[@earlier.size] = cutoffs }
}

pub fn Study.withdraw(edit self) {
  claim @adopted(@earlier.size) is none
  claim @keeps_all_but_the_latest_adoption(old self)

  _ = @adoptions.swap_remove(@earlier.size)
}

// Reports are worked out from the sittings alone, so their verdicts and proposals are kept too.
spec fn Study.keeps_all_but_the_latest_adoption(self, before: Study) -> Bool {
  identical(@earlier, before.earlier)
    and identical(@current, before.current)
    and every at: Size { at == @earlier.size or @adopted(at) == before.adopted(at) }
}
