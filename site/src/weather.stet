// Now and then a shower crosses the rock from left to right. It dims the sun, and wets the bare
// stone so that the lichen can spread again.
import shading { Vec2, noise, smoothstep }

const rounds_between_showers = 1680
const units_per_round: F32 = 0.27

// The middle of a shower starts this far to the left of the rock.
const start_x: F32 = -24
const half_width: F32 = 17

// It's only out of the way once it has gone this many rounds.
const rounds_to_cross = 520

pub data Weather { rounds_since_shower: Size = 0 }

pub fn Weather.play_round(edit self) {
  @rounds_since_shower += 1
  if @rounds_since_shower >= rounds_between_showers { @start_shower() }
}

pub fn Weather.is_raining(self) -> Bool { @rounds_since_shower < rounds_to_cross }

// A shower that's already crossing the rock is left to finish.
pub fn Weather.start_shower(edit self) {
  if not @is_raining() { @rounds_since_shower = 0 }
}

pub fn Weather.rain_at(self, at: Vec2) -> F32 {
  if @is_raining() { @shower().rain_at(at) } else { 0 }
}

// Where the latest shower has got to. Shaders use this too.
pub data Shower { x: F32 }

pub fn Weather.shower(self) -> Shower {
  Shower { x: start_x + F32(@rounds_since_shower) * units_per_round }
}

// How hard it's raining at a place, from 0 to 1.
pub fn Shower.rain_at(self, at: Vec2) -> F32 { smoothstep(half_width, 3, @distance_past(at).abs()) }

// How wet the stone is, from 0 to 1. It dries slowly after the rain has gone by.
pub fn Shower.wetness_at(self, at: Vec2) -> F32 {
  past = @distance_past(at)
  smoothstep(-half_width, 0, past) * smoothstep(150, 10, past)
}

// The shower's front is slanted and ragged.
fn Shower.distance_past(self, at: Vec2) -> F32 {
  @x - at.x - (at.y - 27) * 0.15 + (noise(at * 0.11) - 0.5) * 6
}

// The part of the sunlight that gets through.
pub fn daylight(rain: F32) -> F32 { 1 - rain * 0.7 }
