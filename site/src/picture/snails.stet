// A snail, seen from above. Each part's color is premultiplied, and is laid over the last.
import math { tau }
import shading {
  Quad, Rgba, Vec2, black, fract, ln, mix, noise, rgb, sign, sin, smoothstep, sqrt, vec2,
}
import ../snail { Snail }
import ../stroke { Stroke }
import ./light { Shot, light_on, toward_light }

const skin = rgb(0.62, 0.5, 0.38)
const pale_shell = rgb(0.95, 0.62, 0.3)
const dark_shell = rgb(0.16, 0.05, 0.02)
const shell_radius: F32 = 1.45

pub fn quad(snail: Snail) -> Quad { Quad.square(snail.at, 4.4) }

pub fn color_at(snail: Snail, at: Vec2, shot: Shot) -> Rgba {
  shadow_at = at + toward_light * 0.5
  nearest = max(inside_body(snail, shadow_at), shell_radius - (shadow_at - snail.at).length())
  shadow = black.with_alpha(smoothstep(-0.7, 0.3, nearest) * 0.7)
  over(shell(snail, at, shot), over(body(snail, at, shot), shadow))
}

fn over(top: Rgba, under: Rgba) -> Rgba { top + under * (1 - top.a) }

// The same place as the snail would give it: x is ahead, and y is to its right.
fn local(snail: Snail, at: Vec2) -> Vec2 {
  vec2((at - snail.at).dot(snail.heading), snail.heading.cross(at - snail.at))
}

// How far inside the foot or a feeler a place is.
fn inside_body(snail: Snail, at: Vec2) -> F32 {
  beat = F32(snail.age % 36_000) / 25
  place = local(snail, at)
  swayed = place + vec2(0, sin(beat * 0.6 + place.x * 0.7) * 0.08 * place.x)
  foot = Stroke { from: vec2(-2.9, 0), to: vec2(2.1 + sin(beat) * 0.12, 0) }
  girth = mix(0.08, 0.75, smoothstep(-3.2, -0.6, place.x)) - smoothstep(0.8, 2.4, place.x) * 0.2

  // The two feelers mirror each other, but wave out of step.
  mirrored = vec2(swayed.x, swayed.y.abs())
  eye = vec2(3.5, 0.85 + sin(beat * 1.3 + sign(swayed.y)) * 0.2)
  feeler = 0.09 - Stroke { from: vec2(2.2, 0.2), to: eye }.distance_to(mirrored)
  max(girth - foot.distance_to(swayed), max(feeler, 0.17 - (mirrored - eye).length()))
}

fn body(snail: Snail, at: Vec2, shot: Shot) -> Rgba {
  inside = inside_body(snail, at)
  facing_light = (inside - inside_body(snail, at + toward_light * 0.1)) * 4
  color = skin * (0.55 + facing_light + inside * 0.4 + noise(local(snail, at) * 6) * 0.25)
  color.opaque() * shot.coverage(inside)
}

// The shell is a dome with a spiral groove, and a dark stripe along each whorl.
fn shell(snail: Snail, at: Vec2, shot: Shot) -> Rgba {
  offset = (at - snail.at) / shell_radius
  place = local(snail, at) / shell_radius - vec2(-0.12, 0.1)
  angle = place.y.atan2(place.x) / tau
  whorl = fract(ln(place.length() + 0.08) * 1.35 - angle)
  stripe = smoothstep(0.16, 0.08, (whorl - 0.55).abs())
  groove = 0.25 + 0.75 * sqrt(max(sin(whorl * tau / 2), 0))
  shine = smoothstep(0.35, 0, (offset - toward_light * 0.45).length()) * 0.35
  color = pale_shell.mix(dark_shell, stripe) * light_on(offset * 0.7, 0.15) * groove + shine
  color.opaque() * shot.coverage((1 - offset.length()) * shell_radius)
}
