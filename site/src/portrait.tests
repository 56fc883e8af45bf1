import shading { vec2 }
import ./lattice
import ./stroke { Stroke }

fn title_at(rock: Rock, x: F32, y: F32) -> Str {
  Portrait.of(rock, lattice.cell_at(vec2(x, y)) else panic("it's on the boulder")).living.title
}

test "the card names each way of making a living" {
  var rock = Rock(1)
  rock.paint(:sun, Stroke { from: vec2(30, 20), to: vec2(30, 35) })
  rock.paint(:vein, Stroke { from: vec2(50, 20), to: vec2(50, 35) })
  rock.paint(:vein, Stroke.dot(vec2(30, 20)))
  expect title_at(rock, 30, 30) == "Bare rock"

  for _ in 0..900 { rock.play_round() }

  expect title_at(rock, 30, 30) == "A cell in the sun"
  expect title_at(rock, 50, 30) == "A cell on a vein"
  expect title_at(rock, 30, 20) == "A lucky cell"
  expect title_at(rock, 40, 27) == "A middleman"
  expect title_at(rock, 64, 27) == "A newcomer"

  rock.paint(:crack, Stroke { from: vec2(36, -1), to: vec2(36, 56) })
  expect title_at(rock, 40, 27) == "A castaway"
}
