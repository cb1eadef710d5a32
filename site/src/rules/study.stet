// All that a panel has done, as it's saved.
import json { Json }
import ./levels { Cutoffs, Level }
import ./round { Desk, Round }

// A pinpointing is kept as a round, after the one that it belongs to.
pub type Study {
  pub readonly earlier: List<Round> = [],
  pub readonly current: Round? = none,
  adoptions: Map<Size, Cutoffs> = Map(),  // These go by the position of their report.
}
  // So each of these has a report, at the same position.
  claim @earlier.all(round => round.has_ended)
  // No adoption is waiting for a report to come, so a new one starts with none.
  claim every at, _ in @adoptions { @finished(at) is not none }
  // Adopted cutoffs change only by Adopt or Withdraw, and stay with the same verdicts.
  claim every pub method except [adopt, withdraw] { identical(@adoptions, old @adoptions) }
  claim every pub method {
    every at: Size {
      if (old self).finished(at) is some(round) { @finished(at) == round }
    }
  }

pub Study is Json

// The round or pinpointing that led to the report at this position.
spec fn Study.finished(self, at: Size) -> Round? {
  if at == @earlier.size and @current?.has_ended == true { @current } else { @earlier.get(at) }
}

pub fn Study.new() -> Study { Study {} }

pub fn Study.open(edit self, first: Round) {
  if @current is none { @current = first }
}

pub fn Study.follow_with(edit self, next: Round) {
  if @current is some(latest) and latest.has_ended {
    @earlier.push(latest)
    @current = next
  }
}

// Goes back to the last report, or to the form, from a round that was begun by mistake.
pub fn Study.cancel_round(edit self) {
  round = @current else return
  if round.has_ended or round.has_heard_from_a_person() { return }
  @current = @earlier.pop()
}

pub fn Study.sign_in(edit self, seat: Size) {
  if edit @current is some(round) { round.sign_in(seat) }
}

pub fn Study.judge(edit self, seen: Desk, level: Level) {
  if edit @current is some(round) { round.judge(seen, level) }
}

pub fn Study.take_back(edit self, seat: Size) {
  if edit @current is some(round) { round.take_back(seat) }
}

pub fn Study.end(edit self, meant: Round) {
  if edit @current is some(round) and round.is_same_as(meant) { round.end() }
}

pub fn Study.adopted(self, at: Size) -> Cutoffs? { @adoptions.get(at) }

// Only the latest report takes an adoption, and not while a round is open.
pub fn Study.adopt(edit self, cutoffs: Cutoffs) {
  claim if @current?.has_ended == true { @adopted(@earlier.size) == cutoffs }
  claim @keeps_all_but_the_latest_adoption(old self)

  if @current?.has_ended == true { @adoptions[@earlier.size] = cutoffs }
}

pub fn Study.withdraw(edit self) {
  claim @adopted(@earlier.size) is none
  claim @keeps_all_but_the_latest_adoption(old self)

  _ = @adoptions.swap_remove(@earlier.size)
}

// The reports are worked out from the rounds alone, so their verdicts and proposals are kept too.
spec fn Study.keeps_all_but_the_latest_adoption(self, before: Study) -> Bool {
  identical(@earlier, before.earlier)
    and identical(@current, before.current)
    and every at: Size { at == @earlier.size or @adopted(at) == before.adopted(at) }
}
