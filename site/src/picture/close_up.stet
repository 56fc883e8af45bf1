// What only the lens shows: a pie chart of each cell's goods. And the lens itself.
import math { tau }
import shading { Quad, Rgb, Rgba, Vec2, rgb, smoothstep }
import ../lens { Lens }
import ../rock { Rock }
import ./light { Shot, toward_light }

const sugar_color = rgb(1.5, 0.75, 0.07)
const mineral_color = rgb(0.12, 0.55, 1.6)
const brass = rgb(0.55, 0.36, 0.12)
const pie_radius: F32 = 0.17
const frame_width: F32 = 0.55

// `sugar_share` runs from 0 to 1.
pub data Pie { at: Vec2, sugar_share: F32 }

pub fn pies(rock: Rock, glass: Lens) -> List<Pie> {
  var found = List<Pie>()
  for cell, stock in rock.market.stocks {
    at = rock.lattice.centers[cell]
    total = stock.sugar + stock.minerals
    if total == 0 or (at - glass.at).length() > lens.radius / lens.zoom + 1 { continue }
    found.push(Pie { at, sugar_share: F32(stock.sugar) / F32(total) })
  }

  found
}

pub fn Pie.quad(self) -> Quad { Quad.square(@at, pie_radius * 2) }

// The color is premultiplied.
pub fn Pie.color_at(self, at: Vec2, shot: Shot) -> Rgba {
  offset = at - @at
  inside = pie_radius - offset.length()

  // The sugar's slice is centered on the left, so only its two edges need smoothing.
  from_left = offset.y.abs().atan2(-offset.x)
  is_sugar = shot.coverage((@sugar_share * tau / 2 - from_left) * offset.length())
  color = mineral_color.mix(sugar_color, is_sugar) * shot.coverage(inside)
  color.with_alpha(shot.coverage(inside + 0.035))
}

pub fn lens_quad(glass: Lens) -> Quad { Quad.square(glass.at, lens.radius + 3) }

// Where a place under the lens is in the magnified picture, from (0, 0) to (1, 1).
pub fn magnified_uv(glass: Lens, at: Vec2) -> Vec2 { (at - glass.at) / (2 * lens.radius) + 0.5 }

// Sets the magnified color in a brass frame, which casts a shadow. The result is premultiplied.
pub fn framed(glass: Lens, magnified: Rgb, at: Vec2, shot: Shot) -> Rgba {
  offset = at - glass.at
  inside = lens.radius - offset.length()
  across_frame = 1 - 2 * inside / frame_width
  metal = brass * max(0.7 + offset.normalize_or_zero().dot(toward_light) * across_frame * 0.7, 0)
  view = magnified * (0.55 + 0.45 * smoothstep(0, 2.5, inside))
  cover = shot.coverage(inside)
  shadow = smoothstep(1.8, -0.6, (offset + toward_light).length() - lens.radius) * 0.75
  (metal.mix(view, shot.coverage(inside - frame_width)) * cover).with_alpha(max(cover, shadow))
}
