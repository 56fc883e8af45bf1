// Cracks, which run along the walls between cells.
import shading { Quad, Rgba, Vec2, noise, rgb, vec2 }
import ../market { Market }
import ../stroke { Stroke }
import ./light { Shot, toward_light }

const depths = rgb(0.001, 0.001, 0.002)
const fresh_stone = rgb(0.42, 0.39, 0.35)

pub fn walls(market: Market) -> List<Stroke> {
  var found = List<Stroke>()
  for index, border in market.borders {
    if not market.cracks[index] { continue }
    (from, to) = border.corners()
    found.push(Stroke { from, to })
  }

  found
}

pub fn quad(wall: Stroke) -> Quad { Quad.square(wall.from.mix(wall.to, 0.5), 1.2) }

// The broken edges are drawn first, and are brightest on the side that faces the light.
pub fn lip_at(wall: Stroke, at: Vec2, shot: Shot) -> Rgba {
  inside = depth(wall, at + toward_light * 0.07) + 0.12
  (fresh_stone * (0.35 + noise(at * 4) * 0.8)).with_alpha(shot.coverage(inside))
}

pub fn gap_at(wall: Stroke, at: Vec2, shot: Shot) -> Rgba {
  depths.with_alpha(shot.coverage(depth(wall, at)))
}

// How far inside the crack a place is. Noise makes it ragged, and wider in some parts. Cracks that
// aren't joined can be as little as half a cell apart, and stone has to show between them.
fn depth(wall: Stroke, at: Vec2) -> F32 {
  ragged = at + (vec2(noise(at * 2.6), noise(at * 2.6 + 9)) - 0.5) * 0.22
  0.2 + noise(at * 0.45) * 0.04 - wall.distance_to(ragged)
}
