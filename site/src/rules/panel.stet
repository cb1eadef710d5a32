// Who sits on the panel, and how the simulated ones among them judge.
import json { Json }
import random
import unicode
import ./levels { Cutoffs, Level, Score, top_score }

pub const max_members = 8

pub table Reader | title: Str {
  person         | "Person"
  lenient        | "Lenient (simulated)"
  moderate       | "Moderate (simulated)"
  strict         | "Strict (simulated)"
  erratic        | "Erratic (simulated)"
}

pub table Length | papers_each: Int {
  short          | 12
  standard       | 20
  thorough       | 32
}

pub data Panelist { name: Text, reader: Reader }

pub fn Panelist.is_person(self) -> Bool { @reader == :person }

// The setup form edits one of these, so it may have a `problem`.
pub data Panel { members: List<Panelist>, length: Length }

pub Panel is Json

pub type Problem = nobody | too_many | unnamed(seat: Size) | repeated(seat: Size)

pub fn Panel.problem(self) -> Problem? {
  claim if result is none { 1 <= @members.size <= max_members }

  if @members.is_empty() { return :nobody }
  if @members.size > max_members { return :too_many }

  keys = @members.map(member => unicode.name_key(unicode.trim(member.name)))
  for seat, key in keys {
    if key.is_empty() { return :unnamed(seat) }
    if keys[..seat].has(key) { return :repeated(seat) }
  }

  none
}

// The seat of the panel's one person, unless it has several or none.
pub fn Panel.only_person(self) -> Size? {
  if @members.count(member => member.is_person()) > 1 { return none }
  @members.find_where(member => member.is_person())
}

// A simulated colleague has cutoffs in mind, and misreads a paper's score by a few points. This is
// none for a person, who has to be asked.
pub fn Reader.simulate(self, score: Score, edit rng: random.Rng) -> Level? {
  (standard, typical_error) = match self {
    :person => return none
    :lenient => (Cutoffs(6, 14, 22), 1.5)
    :moderate => (Cutoffs(9, 17, 25), 1.5)
    :strict => (Cutoffs(12, 21, 27), 1.5)
    :erratic => (Cutoffs(9, 17, 25), 5.0)
  }

  impression = (F64(score) + typical_error * rng.normal()).round()
  standard.level_of(impression.to_int_clamped(0, top_score))
}
