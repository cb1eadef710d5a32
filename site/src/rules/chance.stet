// All of a sitting's luck comes from its seed, so a reload or an undo brings back the same paper.
import random

pub type Seed = u32

// Adding or moving a purpose would change the generators, and so rewrite the papers of saved
// sittings. So `shuffling` serves for both a round's opening turn and a pinpointing's eight papers,
// which never meet in one sitting.
pub type Purpose = shuffling | dealing | judging | writing

// Returns the generator for the given occasion of one purpose, which no other occasion shares.
pub fn dice(seed: Seed, purpose: Purpose, occasion: Int) -> random.Rng {
  random.stream(seed, occasion * Purpose.all.size + Int(purpose))
}
