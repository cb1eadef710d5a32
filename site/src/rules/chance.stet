// All of a sitting's luck comes from its seed, so a reload or an undo brings back the same paper.
import random

pub type Seed = u32

// Adding a purpose would change every generator, and so rewrite the papers of saved sittings.
pub type Purpose = opening | dealing | judging | writing

// Returns the generator for the given occasion of one purpose, which no other occasion shares.
pub fn dice(seed: Seed, purpose: Purpose, occasion: Int) -> random.Rng {
  random.stream(seed, occasion * Purpose.all.size + Int(purpose))
}
