// A sitting is one round or one pinpointing, which are judged in the same way. Its verdicts, its
// seed and its papers are private, and apart from its saved form, only `reveal` gives out a score.
import json { Json }
import ../papers/paper { Paper, make_up, reads_the_same }
import ./chance { Seed, dice }
import ./levels { Boundary, Level }
import ./panel { Panel, max_members }
import ./eight_papers { EightPapers, papers_in_all }
import ./queue { next_of_eight, next_sample }
import ./verdicts { Sample, Verdict }

// This proves that an open sitting hides its scores, and that everyone judges all of the eight.
part proofs/sitting

pub const papers_a_turn = 4

pub type Sitting {
  pub readonly panel: Panel,
  pub readonly has_ended: Bool,
  pub readonly signed_in: Size? = none,  // The seat of the last person to start a turn.
  seed: Seed,
  verdicts: List<Verdict>,
  eight: EightPapers? = none,  // A pinpointing has these, and a round doesn't.
}
  claim 1 <= @panel.members.size <= max_members
  // Panelists take turns in the order of their seats, and nobody is skipped.
  claim every at, verdict in @verdicts { verdict.seat == at / papers_a_turn % @panel.members.size }
  // In a pinpointing, a panelist judges only its eight papers, and none of them twice.
  claim if @eight is some(eight) { are_once_each(@verdicts, eight.papers) }
  // A sitting keeps its panel and its papers, and nothing in it changes once the scores are out.
  claim every pub method {
    @panel == old @panel
      and @seed == old @seed
      and @eight == old @eight
      and if old @has_ended { identical(self, old self) }
  }
  // If the panel has a person on it, a sitting only ends with a person's verdict. This is a rule
  // about ending, and not about ended sittings, since some that were saved have none.
  claim every pub method {
    if @has_ended and not old @has_ended and @panel.members.any(it => it.reader == :person) {
      any verdict in @verdicts { @is_person(verdict.seat) }
    }
  }
  claim every pub method except [end] { @has_ended == old @has_ended }
  claim every pub method except [sign_in] { @signed_in == old @signed_in }

// Saved studies have the field's first name.
pub Sitting is Json { eight as "pinpoint" }

fn are_once_each(verdicts: [Verdict], papers: [Sample]) -> Bool {
  every at, verdict in verdicts {
    papers.has(verdict.sample) and every earlier in 0..at {
      verdicts[earlier].seat != verdict.seat or verdicts[earlier].sample != verdict.sample
    }
  }
}

// The claims don't use `Panelist.is_person`, so that a slip there can't change them too.
spec fn Sitting.is_person(self, seat: Size) -> Bool { @panel.members.get(seat)?.reader == :person }

// No verdict from this position on is in a person's name.
spec fn Sitting.is_simulated_from(self, from: Int) -> Bool {
  every at, verdict in @verdicts {
    if at >= from { not @is_person(verdict.seat) }
  }
}

// The sitting has these verdicts first. Any after them were planned, and are on papers that were
// new to their readers.
spec fn Sitting.carries_on_from(self, kept: [Verdict]) -> Bool {
  kept.size <= @verdicts.size
    and @verdicts[..kept.size] == kept
    and every at in kept.size..@verdicts.size {
      at < @planned() and every earlier in 0..at {
        @verdicts[earlier].seat != @verdicts[at].seat
          or not reads_the_same(@paper_seed(), @verdicts[earlier].sample, @verdicts[at].sample)
      }
    }
}

spec fn Sitting.waits_only_for_people(self) -> Bool {
  not @wants_more() or @is_person(@next_seat())
}

// Returns none if the panel has a problem.
pub fn Sitting.begin(take panel: Panel, seed: Seed, take eight: EightPapers? = none) -> Sitting? {
  claim (result is none) == (panel.problem() is not none)
  claim if result is some(sitting) {
    not sitting.has_ended
      and sitting.signed_in is none
      and sitting.panel == panel
      and sitting.seed == seed
      and sitting.eight == eight
  }

  claim if result is some(sitting) {
    sitting.carries_on_from([]) and sitting.is_simulated_from(0) and sitting.waits_only_for_people()
  }

  if panel.problem() is not none { return none }
  var sitting = Sitting { panel, has_ended: false, seed, verdicts: [], eight }
  sitting.play_simulated_turns()
  sitting
}

// Whether these are one sitting, though it may have moved on in between.
pub fn Sitting.is_same_as(self, other: Sitting) -> Bool { @seed == other.seed }

pub fn Sitting.judged(self) -> Size { @verdicts.size }

// This is none for a round.
pub fn Sitting.pinpointed_boundary(self) -> Boundary? { @eight?.boundary }

pub fn Sitting.papers_each(self) -> Int {
  claim result == if @eight is none { @panel.length.papers_each } else { 8 }

  if @eight is none { @panel.length.papers_each } else { papers_in_all }
}

pub fn Sitting.planned(self) -> Int { @panel.members.size * @papers_each() }

pub fn Sitting.levels_given_by(self, seat: Size) -> List<Level> {
  @verdicts.filter(verdict => verdict.seat == seat).map(verdict => verdict.level)
}

// The paper that is waiting, and whose verdict it's waiting for.
pub data Desk { seat: Size, paper: Paper }

pub fn Sitting.desk(self) -> Desk? {
  claim (result is none) == (@has_ended or @verdicts.size >= @panel.members.size * @papers_each())

  if not @wants_more() { return none }
  Desk { seat: @next_seat(), paper: make_up(@paper_seed(), @waiting_sample()).paper }
}

// When several people share the screen, each says that it's them before their turn.
pub fn Sitting.sign_in(edit self, seat: Size) {
  spec is_their_turn = old @wants_more() and old @next_seat() == seat
  claim @signed_in == if is_their_turn { some(seat) } else { old @signed_in }
  claim identical(self, Sitting { ..old self, signed_in: @signed_in })

  if @desk()?.seat == seat { @signed_in = seat }
}

// The caller says what was on the screen, so that a verdict can't land on a paper nobody read.
pub fn Sitting.judge(edit self, seen: Desk, level: Level) {
  spec is_accepted = old @desk() == seen
  spec at = old @verdicts.size
  claim if not is_accepted { identical(self, old self) }
  claim @carries_on_from(old @verdicts)

  // The sitting gains this verdict on that paper, and after it only simulated colleagues' ones.
  claim if is_accepted {
    @verdicts.get(at) is some(given)
      and given.seat == seen.seat
      and given.level == level
      and make_up(@paper_seed(), given.sample).paper == seen.paper
  }

  claim if is_accepted { @is_simulated_from(at + 1) and @waits_only_for_people() }

  if @desk() != seen { return }
  @record(level)
  @play_simulated_turns()
}

pub fn Sitting.has_heard_from_a_person(self) -> Bool {
  claim result == not @is_simulated_from(0)

  @latest_by_a_person() is not none
}

// Only the latest verdict by a person can be taken back, and only by that person.
pub fn Sitting.can_take_back(self, seat: Size) -> Bool {
  claim result
    == (not @has_ended
      and @is_person(seat)
      and any last, verdict in @verdicts { verdict.seat == seat and @is_simulated_from(last + 1) })

  at = @latest_by_a_person() else return false
  not @has_ended and @verdicts[at].seat == seat
}

// The simulated turns that followed go too, since their papers were dealt in light of the verdict.
pub fn Sitting.take_back(edit self, seat: Size) {
  claim if not old @can_take_back(seat) { identical(self, old self) }

  // Of people's verdicts, just this seat's latest is lost.
  claim if old @can_take_back(seat) {
    @verdicts.is_prefix_of(old @verdicts)
      and (old @verdicts).get(@verdicts.size)?.seat == seat
      and (old self).is_simulated_from(@verdicts.size + 1)
  }

  if @can_take_back(seat) and @latest_by_a_person() is some(at) { @verdicts.truncate(at) }
}

// Does nothing until a person has a verdict, unless the whole panel is simulated.
pub fn Sitting.end(edit self) {
  spec may_end =
    (old @panel).members.all(it => it.reader != :person) or not old @is_simulated_from(0)
  claim identical(self, Sitting { ..old self, has_ended: old @has_ended or may_end })

  // The seals can always be broken once the queue is empty.
  claim if not old @wants_more() { @has_ended }

  // By then, each seat has had its first turn.
  prove every seat in 0..@panel.members.size {
    if @judged() >= @planned() { @verdicts[4 * seat].seat == seat }
  }

  if @has_heard_from_a_person() or not @panel.members.any(it => it.is_person()) {
    @has_ended = true
  }
}

// A sitting that has ended, with its scores out. Its papers were written with this seed.
pub data EndedSitting { panel: Panel, seed: Seed, verdicts: List<Verdict>, eight: EightPapers? }

pub fn Sitting.reveal(self) -> EndedSitting? {
  claim (result is none) == not @has_ended
  claim if result is some(shown) {
    shown.verdicts == @verdicts
      and shown.panel == @panel
      and shown.eight == @eight
      and shown.seed == (@eight?.seed else @seed)
  }

  if not @has_ended { return none }
  EndedSitting { panel: @panel, seed: @paper_seed(), verdicts: @verdicts, eight: @eight }
}

fn Sitting.wants_more(self) -> Bool { not @has_ended and @judged() < @planned() }

fn Sitting.next_seat(self) -> Size { @verdicts.size / papers_a_turn % @panel.members.size }

// A pinpointing has luck of its own, but its papers are written with its round's seed.
fn Sitting.paper_seed(self) -> Seed { @eight?.seed else @seed }

fn Sitting.waiting_sample(self) -> Sample {
  match @eight {
    some(eight) => next_of_eight(eight, @seed, @verdicts, @next_seat())
    none => next_sample(@seed, @verdicts, @next_seat())
  }
}

fn Sitting.latest_by_a_person(self) -> Size? {
  @verdicts.find_last_where(verdict => @panel.members[verdict.seat].is_person())
}

fn Sitting.record(edit self, level: Level) {
  @verdicts.push(Verdict { seat: @next_seat(), sample: @waiting_sample(), level })
}

fn Sitting.play_simulated_turns(edit self) {
  claim identical(self, Sitting { ..old self, verdicts: @verdicts })
  claim @carries_on_from(old @verdicts) and @is_simulated_from(old @verdicts.size)
  claim @waits_only_for_people()

  while @wants_more() {
    seat = @next_seat()
    score = @waiting_sample().score
    var rng = dice(@seed, :judging, @judged())
    level = @panel.members[seat].reader.simulate(score, edit rng) else return
    @record(level)
  }
}
