// Rocks that are already painted, each with a question for a class.
import shading { Vec2, noise, vec2 }
import ./rock { Brush, Rock }
import ./stroke { Stroke }

pub table Scene | title: Str    | question: Str {
  hillside      | "Hillside"    | "Crack a river in two. What happens to the colors on each side?"
  far_shores    | "Far shores"  | "The cells in the middle make nothing at all. What do they live on?"
  two_passes    | "Two passes"  | "Which gap carries more trade? Close it, and see who gets rich."
  sealed_wall   | "Sealed wall" | "Each side has a glut of one good. Erase a little of the wall. Who gains?"
  maze          | "Maze"        | "No cell can see past its neighbors. Can trade still find the way?"
  lone_vein     | "Lone vein"   | "Minerals are scarce here, so they're dear. Paint another vein, and watch the rates."
  bare_rock     | "Bare rock"   | "How far apart can you put sunlight and a vein, and still get a river?"
}

pub fn Scene.rock(self) -> Rock {
  var rock = Rock(1)
  match self {
    :hillside => hillside(edit rock)
    :far_shores => shores(edit rock)
    :two_passes => two_passes(edit rock)
    :sealed_wall => sealed_wall(edit rock)
    :maze => maze(edit rock)
    :lone_vein => lone_vein(edit rock)
    :bare_rock => {}
  }

  rock
}

fn hillside(edit rock: Rock) {
  draw(edit rock, :sun, [(20, 16), (25, 18), (28, 25), (23, 22)])
  draw(edit rock, :sun, [(76, 43), (77, 40)])
  draw(edit rock, :vein, [(62, 7), (68, 9), (74, 14), (77, 9), (70, 13)])
  draw(edit rock, :vein, [(50, 47), (55, 44)])
  draw(edit rock, :vein, [(11, 46), (14, 48)])
  draw(edit rock, :crack, [(46, 12), (48, 17), (46, 22), (48, 26)])
  draw(edit rock, :crack, [(66, 56), (65, 48), (67, 43), (65, 38)])
  draw(edit rock, :crack, [(-1, 33), (8, 35), (16, 36)])
  rock.add_snail(vec2(52, 10))
}

fn shores(edit rock: Rock) {
  draw(edit rock, :sun, [(14, 18), (12, 27), (15, 37)])
  draw(edit rock, :vein, [(72, 13), (76, 22), (73, 32), (76, 41)])
}

fn two_passes(edit rock: Rock) {
  shores(edit rock)
  draw(edit rock, :crack, [(43, -1), (45, 6), (44, 12)])
  draw(edit rock, :crack, [(44, 16), (42, 24), (45, 32), (44, 41)])
  draw(edit rock, :crack, [(44, 45), (43, 56)])
}

fn sealed_wall(edit rock: Rock) {
  draw(edit rock, :sun, [(24, 19), (22, 27), (25, 36)])
  draw(edit rock, :vein, [(64, 14), (67, 23), (64, 32), (67, 41)])
  draw(edit rock, :crack, [(42, -1), (45, 9), (43, 19), (46, 28), (43, 38), (45, 47), (44, 56)])
}

fn maze(edit rock: Rock) {
  draw(edit rock, :sun, [(17, 17), (15, 23), (20, 22)])
  draw(edit rock, :vein, [(69, 12), (73, 19), (69, 27)])
  draw(edit rock, :crack, [(30, -1), (32, 10), (30, 20), (32, 31)])
  draw(edit rock, :crack, [(44, 56), (45, 44), (43, 34), (44, 22)])
  draw(edit rock, :crack, [(57, -1), (56, 10), (58, 20), (57, 31)])
}

fn lone_vein(edit rock: Rock) {
  draw(edit rock, :vein, [(41, 29), (47, 26)])
  for (x, y) in [(17, 14), (14, 38), (44, 48), (72, 41), (73, 15), (46, 7)] {
    draw(edit rock, :sun, [(F32(x), F32(y)), (F32(x + 1), F32(y))])
  }
}

// Paints along a path, with the wobble of a hand.
fn draw(edit rock: Rock, brush: Brush, path: [(F32, F32)]) {
  points = path.map(((x, y)) => vec2(x, y))
  for k in 1..points.size {
    (from, to) = (points[k - 1], points[k])
    halfway = wobble(from.mix(to, 0.5))
    rock.paint(brush, Stroke { from, to: halfway })
    rock.paint(brush, Stroke { from: halfway, to })
  }
}

fn wobble(at: Vec2) -> Vec2 { at + (vec2(noise(at), noise(at + 40)) - 0.5) * 3 }
