// Gives each made-up student a hand of their own. It comes from a seed that has nothing to do with
// how good the paper is, so neatness is no clue to the score.
import random
import ../rules/chance { Seed }
import ./letters

// A word is laid out in a box this high, in the units of `letters`.
pub const line_height = 28

// `transform` is the SVG transform that puts a letter's strokes in their place.
pub data PlacedLetter { strokes: Text, transform: Text }
pub data Word { width: F64, letters: List<PlacedLetter> }

type Habits { slant: F64, stretch: F64, spacing: F64, shakiness: F64 }

fn habits_of(hand: Seed) -> Habits {
  var rng = random.new(hand)
  Habits {
    slant: -14.0 + 20.0 * rng.float(),
    stretch: 0.85 + 0.3 * rng.float(),
    spacing: 2.4 + 1.2 * rng.float(),
    shakiness: 0.4 + 0.8 * rng.float(),
  }
}

// `position` is where the word comes in its text, so that a repeated word looks a little different.
pub fn write(word: Str, hand: Seed, position: Int) -> Word {
  habits = habits_of(hand)
  var rng = random.stream(hand, position + word.bytes.sum(byte => Int(byte)))
  var placed = List<PlacedLetter>(), x = 0.0
  for char in word.chars {
    letter = letters.shape_of(char) else panic("a test checks that every answer can be written")
    size = 1.0 + 0.12 * habits.shake(edit rng)
    baseline = 20.0 + 1.1 * habits.shake(edit rng)
    lean = habits.slant + 6.0 * habits.shake(edit rng)
    transform = "translate({x.to_fixed(1)} {baseline.to_fixed(1)}) skewX({lean.to_fixed(0)}) "
      + "scale({(size * habits.stretch).to_fixed(2)} {size.to_fixed(2)}) translate(0 -20)"
    placed.push(PlacedLetter { strokes: letter.strokes, transform })
    x += F64(letter.width) * size * habits.stretch + habits.spacing
  }

  Word { width: x, letters: placed }
}

fn Habits.shake(self, edit rng: random.Rng) -> F64 { @shakiness * (2.0 * rng.float() - 1.0) }
