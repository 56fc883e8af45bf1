import shading { vec2 }
import ./helpers/rocks { cell_under, leaks_between, line, sun_and_vein }

test "the eraser takes away sun, ore and cracks where it goes, and nowhere else" {
  var rock = sun_and_vein()
  rock.paint(:crack, line(44, -1, 44, 56))
  expect not leaks_between(vec2(8, 27), vec2(80, 27), rock)

  rock.paint(:eraser, line(20, 24, 70, 24))
  expect rock.supplies[cell_under(vec2(28, 24))] == Supply {}
    and rock.supplies[cell_under(vec2(60, 24))] == Supply {}
  expect rock.supplies[cell_under(vec2(28, 30))] == Supply { sunlight: 1 }
  expect rock.supplies[cell_under(vec2(60, 31))] == Supply { ore: 1 }
  expect leaks_between(vec2(8, 27), vec2(80, 27), rock) and rock.market.cracks.has(true)
}

// There's sun, ore, a crack or a snail all around the middle.
fn crowded_rock() -> Rock {
  var rock = Rock(1)
  rock.paint(:sun, line(40, 20, 40, 34))
  rock.paint(:vein, line(36, 24, 52, 30))
  for x in [F32(41), 44, 47] { rock.paint(:crack, line(x, -1, x, 56)) }

  for k in 0..8 { rock.add_snail(vec2(37 + F32(k) * 2, 27)) }

  rock
}

test "outside its ring, a brush takes nothing away and paints only faintly" (
  brush: Brush,
  ends: [i8; 4],
) {
  before = crowded_rock()
  [x1, y1, x2, y2] = ends.map(n => F32(n) * 0.06) else panic("there are four")
  drawn = line(44 + x1, 27 + y1, 44 + x2, 27 + y2)
  var rock = copy before
  rock.paint(brush, drawn)
  for id, at in rock.lattice.centers {
    if drawn.distance_to(at) <= brush.ring_radius() { continue }
    (had, has) = (before.supplies[id], rock.supplies[id])
    expect had.sunlight <= has.sunlight <= max(had.sunlight, 0.2)
    expect had.ore <= has.ore <= max(had.ore, 0.2)
  }

  for border, was_cracked in before.market.cracks {
    if was_cracked and not rock.market.cracks[border] {
      expect drawn.distance_to(rock.lattice.bridge(border).middle()) <= brush.ring_radius()
    }
  }

  for snail in before.grazers.snails {
    is_there = rock.grazers.snails.any(other => other.at == snail.at)
    expect is_there or drawn.distance_to(snail.at) <= brush.ring_radius()
  }
}
