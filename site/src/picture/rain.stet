// A shower, seen from above: the shadow of its cloud, and the rings where drops land.
import shading { Rgba, Vec2, floor, fract, random, rgb, smoothstep, vec2 }
import ../lattice { beyond_edge }
import ./light { Shot }

const cloud_shadow = rgb(0.004, 0.009, 0.02)
const splash = rgb(0.4, 0.52, 0.66)

// Drops land in squares of this size, one at a time in each.
const spacing: F32 = 3.2

// The color is premultiplied.
pub fn color_at(at: Vec2, shot: Shot) -> Rgba {
  rain = shot.shower.rain_at(at) * smoothstep(0.5, -1, beyond_edge(at))

  // A second grid, turned askew, hides the pattern of the first.
  rings = ring_at(at, shot) + ring_at(at.rotate(vec2(0.8, 0.6)) + 50, shot)
  (cloud_shadow + splash * rings).with_alpha(0.55) * rain
}

fn ring_at(at: Vec2, shot: Shot) -> F32 {
  square = (at / spacing).map(floor)
  beat = shot.time * 1.5 + scatter(square, 0)
  (drop, age) = (floor(beat), fract(beat))
  middle =
    (square + 0.3 + vec2(scatter(square, drop + 1), scatter(square, drop + 2)) * 0.4) * spacing
  from_ring = ((at - middle).length() - age.sqrt() * 0.85).abs()
  shot.coverage(0.05 - from_ring) * (1 - age)
}

// A random number for a square of the grid, which changes with `turn`.
fn scatter(square: Vec2, turn: F32) -> F32 {
  random((square.x + square.y * 101 + turn * 37).to_int_clamped(-100_000, 100_000_000))
}
