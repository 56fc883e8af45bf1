// Rocks that are already painted.
import shading { Vec2, noise, vec2 }
import ./rock { Brush, Rock }
import ./stroke { Stroke }

pub fn hillside() -> Rock {
  var rock = Rock(1)
  draw(edit rock, :sun, [(24, 24), (28, 21), (29, 27), (25, 29)])
  draw(edit rock, :sun, [(76, 43), (77, 40)])
  draw(edit rock, :vein, [(62, 7), (68, 9), (74, 14)])
  draw(edit rock, :vein, [(50, 47), (55, 44)])
  draw(edit rock, :vein, [(10, 44), (14, 48)])
  draw(edit rock, :vein, [(9, 11), (11, 8)])
  draw(edit rock, :crack, [(46, 12), (48, 17), (46, 22), (48, 26)])
  draw(edit rock, :crack, [(66, 56), (65, 48), (67, 43), (65, 38)])
  draw(edit rock, :crack, [(-1, 33), (8, 35), (16, 36)])
  rock
}

// Paints along a path, with the wobble of a hand.
fn draw(edit rock: Rock, brush: Brush, path: [(F32, F32)]) {
  points = path.map(((x, y)) => vec2(x, y))
  for k in 1..points.size {
    (from, to) = (points[k - 1], points[k])
    halfway = wobble(from.mix(to, 0.5))
    rock.paint(brush, Stroke { from, to: halfway })
    rock.paint(brush, Stroke { from: halfway, to })
  }
}

fn wobble(at: Vec2) -> Vec2 { at + (vec2(noise(at), noise(at + 40)) - 0.5) * 3 }
