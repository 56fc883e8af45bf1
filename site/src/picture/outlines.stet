// The lines around the plots.
import shading { Quad, Rgb, Rgba, Vec2, floor, fract, gray, smoothstep, srgb }
import ../area { Area }
import ../plot { Letter, Plot }
import ./light { Shot }

const line_width: F32 = 0.26
const shadow_width: F32 = 0.3

// A line is cut into stripes, and is drawn on those whose number, from 0 to 2, has its bit set.
pub data Outline { area: Area, color: Rgb, stripes: u32 }

// Each line is drawn whole, and then again on every third stripe. So where plots share an edge,
// their colors take turns.
pub fn around(plots: [Plot]) -> List<Outline> {
  whole = plots.map(laid => Outline { area: laid.area, color: ink(laid.letter), stripes: 0b111 })
  whole + plots.map(laid => Outline {
    area: laid.area,
    color: ink(laid.letter),
    stripes: u32(1) << Int(laid.letter),
  })
}

// The dashed line around a plot that's still being laid.
pub fn draft(area: Area) -> Outline { Outline { area, color: gray(0.8), stripes: 0b011 } }

fn ink(letter: Letter) -> Rgb { srgb(letter.color) }

pub fn Outline.quad(self) -> Quad {
  Quad.rectangle(@area.middle(), @area.size() + 2 * shadow_width, 0)
}

// A dark edge lets a line show on any color. These all go down first, so none dims another line.
pub fn Outline.shadow_at(self, at: Vec2) -> Rgba {
  gray(0).with_alpha(smoothstep(-shadow_width, -0.1, @depth(at)) * 0.85)
}

pub fn Outline.line_at(self, at: Vec2, shot: Shot) -> Rgba {
  stripe = floor(fract((at.x + at.y) / 2.4) * 3).to_int_clamped(0, 2)
  @color.with_alpha(shot.coverage(@depth(at)) * F32((@stripes >> stripe) & 1))
}

// How far inside the line a place is. The line is just within the area, so that one at the edge of
// the picture is all there, and those of plots that touch lie side by side.
fn Outline.depth(self, at: Vec2) -> F32 {
  past = (at - @area.middle()).abs() - @area.size() / 2
  line_width / 2 - (max(past.x, past.y) + line_width / 2).abs()
}
