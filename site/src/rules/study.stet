// All that a panel has done, as it's saved.
import json { Json }
import ./levels { Level }
import ./round { Desk, Round }

// A pinpointing is kept as a round, after the one that it belongs to.
pub type Study { pub readonly earlier: List<Round> = [], pub readonly current: Round? = none }
  // So each of these has a report, at the same position.
  claim @earlier.all(round => round.has_ended)

pub Study is Json

pub fn Study.new() -> Study { Study {} }

pub fn Study.open(edit self, first: Round) {
  if @current is none { @current = first }
}

pub fn Study.follow_with(edit self, next: Round) {
  if @current is some(latest) and latest.has_ended {
    @earlier.push(latest)
    @current = next
  }
}

// Goes back to the last report, or to the form, from a round that was begun by mistake.
pub fn Study.cancel_round(edit self) {
  round = @current else return
  if round.has_ended or round.has_heard_from_a_person() { return }
  @current = @earlier.pop()
}

pub fn Study.sign_in(edit self, seat: Size) {
  if edit @current is some(round) { round.sign_in(seat) }
}

pub fn Study.judge(edit self, seen: Desk, level: Level) {
  if edit @current is some(round) { round.judge(seen, level) }
}

pub fn Study.take_back(edit self, seat: Size) {
  if edit @current is some(round) { round.take_back(seat) }
}

pub fn Study.end(edit self, meant: Round) {
  if edit @current is some(round) and round.is_same_as(meant) { round.end() }
}
