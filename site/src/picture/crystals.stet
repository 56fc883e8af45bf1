// Crystals stand up between the cells on a vein, so that it still shows when it's overgrown.
import math { tau }
import shading { Quad, Rgba, Vec2, abs, direction, random, rgb, sign, sin, smoothstep }
import ../lattice { center }
import ../rock { Rock }
import ./light { Shot, toward_light }

const shaded_face = rgb(0.1, 0.2, 0.55)
const lit_face = rgb(0.8, 0.95, 1.25)

// `length` runs from the crystal's middle to a tip, and `heading` is the way that it points.
pub data Crystal { at: Vec2, heading: Vec2, length: F32, phase: F32 }

pub fn on_veins(rock: Rock) -> List<Crystal> {
  var found = List<Crystal>()
  for cell, supply in rock.supplies {
    if supply.ore < 0.3 or rock.lattice.ways[cell].is_empty() { continue }
    turn = random(cell + 50_000)
    found.push(Crystal {
      at: center(cell) + direction(turn * 50) * 0.3,
      heading: direction(turn * tau),
      length: supply.ore * (0.35 + random(cell + 60_000) * 0.5),
      phase: turn * 700,
    })
  }

  found
}

pub fn Crystal.quad(self) -> Quad { Quad.square(@at, @length + 0.3) }

// A prism with pointed ends, seen from above. Each face is lit by the way that it slopes.
pub fn Crystal.color_at(self, at: Vec2, shot: Shot) -> Rgba {
  (along, across) = ((at - @at).dot(@heading), @heading.cross(at - @at))
  (from_side, from_tip) = (@length * 0.36 - abs(across), (@length - abs(along) - abs(across)) * 0.7)
  inside = min(from_side, from_tip)
  tip_slope = if from_tip < from_side { sign(along) } else { 0 }
  slope = @heading.perpendicular() * sign(across) + @heading * tip_slope

  glint = smoothstep(0.97, 1, sin(shot.time * 0.8 + @phase + along))
  face = shaded_face.mix(lit_face, smoothstep(-1.2, 1.2, slope.dot(toward_light))) * (1 + glint * 3)
  cover = shot.coverage(inside)
  (face * cover).with_alpha(max(cover, smoothstep(-0.18, 0, inside) * 0.7))
}
