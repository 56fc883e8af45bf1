// Chance that repeats: the same seed always gives the same history.
import shading { random }

pub type Dice { count: u32 }

pub fn Dice.new(seed: u32) -> Dice { Dice { count: seed *% 2_654_435_761 } }

// A number that's at least 0 and less than 1.
pub fn Dice.roll(edit self) -> F32 {
  @count = @count +% 1
  random(@count)
}

pub fn Dice.chance(edit self, probability: F32) -> Bool {
  claim if result { probability > 0 }

  @roll() < probability
}

pub fn Dice.pick<T: Copy>(edit self, items: [T]) -> T? {
  items.get((@roll() * F32(items.size)).to_int_clamped())
}
