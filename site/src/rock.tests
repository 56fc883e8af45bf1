import shading { vec2 }
import ./barter
import ./helpers/rocks { cell_under, leaks_between, line, play }

// The sun is on the left and the vein is on the right, with plain rock between them.
fn sun_and_vein() -> Rock {
  var rock = Rock(1)
  rock.paint(:sun, line(28, 25, 28, 30))
  rock.paint(:vein, line(60, 21, 60, 34))
  rock
}

// The cells halfway across that have outlived any packed lunch several times over.
fn old_middlemen(rock: Rock) -> Int {
  var count = 0
  for id, patch in rock.lichen.patches {
    if patch is :living(age) and age > 300 and (rock.lattice.centers[id].x - 44).abs() < 2 {
      count += 1
    }
  }

  count
}

test "cells far from both supplies live by passing goods along" {
  var rock = sun_and_vein()
  play(edit rock, 3200)
  expect old_middlemen(rock) >= 8

  (sunny, middle, rich) =
    (cell_under(vec2(28, 27)), cell_under(vec2(44, 27)), cell_under(vec2(60, 27)))
  expect rock.supplies[middle] == Supply {}
  expect barter.is_keener(rock.market.stocks[sunny], rock.market.stocks[rich])
}

test "with a crack between the supplies, nobody in the middle lasts" {
  var rock = sun_and_vein()
  rock.paint(:crack, line(50, -1, 50, 56))
  play(edit rock, 3200)
  expect old_middlemen(rock) == 0
}

test "plain rock where the lichen has died stays bare until a shower, and is then overgrown" {
  var rock = sun_and_vein()
  play(edit rock, 3250)
  var dried = List<CellId>()
  for id, patch in rock.lichen.patches {
    // The far corners hear of no bargains, so only the rock near the river counts.
    is_near = (rock.lattice.centers[id] - lattice.extent / 2).length() < 22
    if patch is :dry and is_near and rock.supplies[id] == Supply {} { dried.push(id) }
  }

  play(edit rock, 100)
  expect dried.size > 100 and not dried.any(id => rock.lichen.is_alive(id))

  play(edit rock, 700)
  expect dried.count(id => rock.lichen.is_alive(id)) > dried.size / 2
}

test "a shower's cloud cuts the harvest of sugar to less than half" {
  var rock = Rock(1)
  rock.paint(:sun, line(30, 25, 30, 30))
  play(edit rock, 600)
  in_sunshine = harvest_of_a_turn(edit rock)
  rock.start_shower()
  play(edit rock, 195)
  expect 0 < harvest_of_a_turn(edit rock) < in_sunshine / 2
}

// Packed lunches have as much of one good as the other, so this leaves them out.
fn harvest_of_a_turn(edit rock: Rock) -> Int {
  before = rock.market.gathered.sugar - rock.market.gathered.minerals
  play(edit rock, rounds_per_turn)
  rock.market.gathered.sugar - rock.market.gathered.minerals - before
}

test "bare rock never holds any goods" {
  var rock = sun_and_vein()
  play(edit rock, 2000)
  expect rock.lichen.patches.has(:dry)
  for id in 0..cell_count {
    expect rock.lichen.is_alive(id) or rock.market.stocks[id] == barter.nothing
  }
}

// Draws a crack from top to bottom. It bends exactly on cells' centers, where a gap is likeliest.
fn is_parted_by_crack(bends: [(u8, u8)]) -> Bool {
  var rock = Rock(1), pen = vec2(44, -1)
  for (x, y) in bends {
    bend = lattice.center(cell_under(vec2(20 + F32(x) * 0.19, 8 + F32(y) * 0.15)))
    rock.paint(:crack, Stroke { from: pen, to: bend })
    pen = bend
  }

  rock.paint(:crack, Stroke { from: pen, to: vec2(44, 56) })
  not leaks_between(vec2(8, 27), vec2(80, 27), rock)
}

test "any crack from top to bottom parts the left from the right" (bends: [(u8, u8); 3]) {
  expect is_parted_by_crack(bends)
}

test "a crack that runs from one cell's center to the next leaves no gap" {
  expect is_parted_by_crack([(0, 0), (7, 0), (0, 13)])
}

test "a snail eats a trail, which grows back behind it without any rain" {
  var rock = sun_and_vein()
  play(edit rock, 700)
  rock.add_snail(vec2(44, 27))
  play(edit rock, 200)
  bitten = cell_under(rock.grazers.snails[0].mouth())
  expect not rock.lichen.is_alive(bitten) and rock.market.stocks[bitten] == barter.nothing

  play(edit rock, 300)
  expect not rock.lichen.is_alive(bitten)
  play(edit rock, 400)
  expect rock.lichen.is_alive(bitten) and not rock.weather.is_raining()
}

test "snails go only on the boulder, the oldest makes way, and the eraser lifts them off" {
  var rock = Rock(1)
  rock.add_snail(vec2(-5, 3))
  expect rock.grazers.snails.is_empty()

  for k in 0..10 { rock.add_snail(vec2(10 + F32(k) * 7, 27)) }

  rock.paint(:eraser, line(38, 27, 60, 27))
  expect rock.grazers.snails.map(snail => snail.at.x) == [24, 31, 66, 73]
}

test "the eraser takes away sun, ore and cracks where it goes, and nowhere else" {
  var rock = sun_and_vein()
  rock.paint(:crack, line(44, -1, 44, 56))
  expect not leaks_between(vec2(8, 27), vec2(80, 27), rock)

  rock.paint(:eraser, line(20, 24, 70, 24))
  expect rock.supplies[cell_under(vec2(28, 24))] == Supply {}
    and rock.supplies[cell_under(vec2(60, 24))] == Supply {}
  expect rock.supplies[cell_under(vec2(28, 30))] == Supply { sunlight: 1 }
  expect rock.supplies[cell_under(vec2(60, 31))] == Supply { ore: 1 }
  expect leaks_between(vec2(8, 27), vec2(80, 27), rock) and rock.market.cracks.has(true)
}

// There's sun, ore, a crack or a snail all around the middle.
fn crowded_rock() -> Rock {
  var rock = Rock(1)
  rock.paint(:sun, line(40, 20, 40, 34))
  rock.paint(:vein, line(36, 24, 52, 30))
  for x in [F32(41), 44, 47] { rock.paint(:crack, line(x, -1, x, 56)) }

  for k in 0..8 { rock.add_snail(vec2(37 + F32(k) * 2, 27)) }

  rock
}

test "outside its ring, a brush takes nothing away and paints only faintly" (
  brush: Brush,
  ends: [i8; 4],
) {
  before = crowded_rock()
  [x1, y1, x2, y2] = ends.map(n => F32(n) * 0.06) else panic("there are four")
  drawn = line(44 + x1, 27 + y1, 44 + x2, 27 + y2)
  var rock = copy before
  rock.paint(brush, drawn)
  for id, at in rock.lattice.centers {
    if drawn.distance_to(at) <= brush.ring_radius() { continue }
    (had, has) = (before.supplies[id], rock.supplies[id])
    expect had.sunlight <= has.sunlight <= max(had.sunlight, 0.2)
    expect had.ore <= has.ore <= max(had.ore, 0.2)
  }

  for border, was_cracked in before.market.cracks {
    if was_cracked and not rock.market.cracks[border] {
      expect drawn.distance_to(rock.lattice.bridge(border).middle()) <= brush.ring_radius()
    }
  }

  for snail in before.grazers.snails {
    is_there = rock.grazers.snails.any(other => other.at == snail.at)
    expect is_there or drawn.distance_to(snail.at) <= brush.ring_radius()
  }
}
