// The boulder itself, and the dark ground around it.
import shading { Rgb, Vec2, abs, noise, rgb, smoothstep, vec2 }
import ../lattice { beyond_edge }
import ../lichen { Supply }
import ./light { Shot, light_on, toward_light }

const dark_granite = rgb(0.035, 0.034, 0.036)
const pale_granite = rgb(0.105, 0.095, 0.083)
const ore = rgb(0.25, 0.5, 0.9)
pub const ground = rgb(0.005, 0.007, 0.008)

pub fn color_at(at: Vec2, supply: Supply, shot: Shot) -> Rgb {
  beyond = beyond_edge(at)
  bare = granite(at) * (1 - shot.shower.wetness_at(at) * 0.45)
  surface = bare.mix(ore * (0.4 + noise(at * 3)), smoothstep(0.2, 0.7, supply.ore))
  lit = surface * light_on(slope_at(at, beyond), supply.sunlight) * smoothstep(1.5, -3, beyond)
  shadow = smoothstep(-1, 3, beyond_edge(at + toward_light * 1.5))
  (ground * (0.3 + 0.7 * shadow)).mix(lit, shot.coverage(-beyond))
}

// Broad clouds of gray, peppered with dark and pale crystals.
fn granite(at: Vec2) -> Rgb {
  askew = at.rotate(vec2(0.8, 0.6))
  clouds = noise(askew * vec2(0.07, 0.2)) * 0.65 + noise(at * 0.6) * 0.35
  grain = noise(askew * 3.1) + noise(at * 6.7) - 1
  dark_granite.mix(pale_granite, clouds) * (1 + grain * abs(grain) * 1.6)
}

fn height_at(at: Vec2) -> F32 {
  askew = at.rotate(vec2(0.6, 0.8))
  noise(askew * 0.16) * 3 + noise(at * 0.55) * 0.6 + noise(askew * 1.7) * 0.16
}

// The stone is lumpy, and rounds off toward its edge.
fn slope_at(at: Vec2, beyond: F32) -> Vec2 {
  (right, below) = (at + vec2(0.1, 0), at + vec2(0, 0.1))
  lumps = vec2(height_at(right), height_at(below)) - height_at(at)
  outward = vec2(beyond_edge(right), beyond_edge(below)) - beyond
  (outward * smoothstep(-3, 0, beyond) - lumps) * 8
}
