// Rocks that are already painted.
import shading { Vec2, noise, vec2 }
import ./rock { Brush, Rock }
import ./stroke { Stroke }

pub fn hillside() -> Rock {
  var rock = Rock(1)
  draw(edit rock, :sun, [(15, 15), (19, 12), (20, 16)])
  draw(edit rock, :sun, [(31, 43), (35, 44)])
  draw(edit rock, :sun, [(75, 41), (76, 38)])
  draw(edit rock, :vein, [(59, 8), (66, 11), (72, 17)])
  draw(edit rock, :vein, [(50, 26), (54, 33)])
  draw(edit rock, :vein, [(9, 36), (12, 43)])
  draw(edit rock, :crack, [(37, 10), (40, 16), (37, 22), (39, 28)])
  draw(edit rock, :crack, [(55, 56), (57, 47), (61, 42), (62, 36)])
  draw(edit rock, :crack, [(-1, 25), (8, 27), (14, 26)])
  rock
}

// Paints along a path, with the wobble of a hand.
fn draw(edit rock: Rock, brush: Brush, path: [(F32, F32)]) {
  points = path.map(((x, y)) => vec2(x, y))
  for k in 1..points.size {
    (from, to) = (points[k - 1], points[k])
    halfway = wobble(from.mix(to, 0.5))
    rock.paint(brush, Stroke { from, to: halfway })
    rock.paint(brush, Stroke { from: halfway, to })
  }
}

fn wobble(at: Vec2) -> Vec2 { at + (vec2(noise(at), noise(at + 40)) - 0.5) * 3 }
