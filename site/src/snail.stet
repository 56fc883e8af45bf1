// A snail wanders over the rock and grazes a path through the lichen.
import math { tau }
import shading { Vec2, direction, noise, random, vec2 }
import ./lattice { beyond_edge, extent }

const units_per_round: F32 = 0.022

// Its mouth is this far ahead of its middle.
const neck_length: F32 = 2.2

// `whim` sets the course of its wandering, so that no two snails turn alike.
pub data Snail { at: Vec2, heading: Vec2, whim: F32, age: Size = 0 }

pub fn Snail.new(at: Vec2, seed: Int) -> Snail {
  Snail { at, heading: direction(random(seed) * tau), whim: random(seed + 1) * 100 }
}

pub fn Snail.mouth(self) -> Vec2 { @at + @heading * neck_length }

pub fn Snail.crawl(edit self) {
  @age += 1

  // It won't crawl off the boulder, so at the very edge it turns on the spot.
  next = @at + @heading * units_per_round
  is_blocked = beyond_edge(next) >= max(beyond_edge(@at), -2)
  if not is_blocked { @at = next }

  turn: F32 = if is_blocked or beyond_edge(@at + @heading * 5) > -2 {
    if @heading.cross(extent / 2 - @at) > 0 { 0.012 } else { -0.012 }
  } else {
    (noise(vec2(F32(@age) / 260, @whim)) - 0.5) * 0.012
  }

  @heading = @heading.rotate(direction(turn)).normalize_or_zero()
}
