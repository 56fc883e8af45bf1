// The round tags that give the plots' letters.
import shading { Quad, Rgb, Rgba, Vec2, black, srgb, vec2 }
import ../lattice { extent }
import ../plot { Letter, Plot }
import ../stroke { Stroke }
import ../viewport { Viewport }
import ./light { Shot }

const radius: F32 = 1.6
const pen_radius: F32 = 0.12

// Its place is along the screen's axes, which on a tall canvas aren't the rock's.
pub data Tag { at: Vec2, letter: Letter, color: Rgb }

pub fn on(plots: [Plot], viewport: Viewport) -> List<Tag> {
  var found = List<Tag>()
  for laid in plots {
    at = place_for(
      viewport.upright(laid.area.top_left),
      viewport.upright(extent),
      found.map(tag => tag.at),
    )
    found.push(Tag { at, letter: laid.letter, color: srgb(laid.letter.color) })
  }

  found
}

// A tag sits above its plot's corner, so as not to hide a small one. It stays in the picture, and
// moves along if another is in its way.
fn place_for(corner: Vec2, picture_size: Vec2, taken: [Vec2]) -> Vec2 {
  places = [F32(0), 1, -1, 2, -2, 3, -3, 4, -4, 5, -5].map(step => {
    wanted = corner + vec2(1 + 2.2 * step, -1) * radius
    wanted.max(vec2(radius, radius)).min(picture_size - radius)
  })

  // At least five of those are a whole step apart, and a tag can only be in the way of two.
  places.first_where(at => taken.all(other => (other - at).length() > 2 * radius))
    else panic("there are at most two other tags")
}

pub fn Tag.quad(self) -> Quad { Quad.square(@at, radius + 0.5) }

pub fn Tag.color_at(self, at: Vec2, shot: Shot) -> Rgba {
  offset = at - @at
  is_letter = shot.coverage((pen_radius - distance_to(@letter, offset / radius)) * radius)
  inside = radius - offset.length()
  @color.mix(black, max(is_letter, shot.coverage(0.12 - inside))).with_alpha(shot.coverage(inside))
}

// How far a place is from a letter's lines, in a tag whose radius is 1. Each letter is the same on
// both sides of a mirror, so only half of it is described.
fn distance_to(letter: Letter, at: Vec2) -> F32 {
  (right, lower) = (vec2(at.x.abs(), at.y), vec2(at.x, at.y.abs()))
  match letter {
    :a => min(
      Stroke { from: vec2(0, -0.52), to: vec2(0.4, 0.42) }.distance_to(right),
      Stroke { from: vec2(0, 0.16), to: vec2(0.28, 0.16) }.distance_to(right),
    )
    :b => {
      stem = Stroke { from: vec2(-0.28, 0), to: vec2(-0.28, 0.48) }.distance_to(lower)
      bowl = Stroke { from: vec2(-1, 0.24), to: vec2(0.12, 0.24) }.distance_to(lower) - 0.24
      if at.x < -0.28 { stem } else { min(stem, bowl.abs()) }
    }
    :c => if lower.x > lower.y { (lower - 0.34).length() } else { (lower.length() - 0.48).abs() }
  }
}
