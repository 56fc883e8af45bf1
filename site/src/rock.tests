import shading { vec2 }
import ./barter
import ./helpers/rocks { cell_under, line, play, sun_and_vein }

// The cells halfway across that have outlived any packed lunch several times over.
fn old_middlemen(rock: Rock) -> Int {
  var count = 0
  for id, patch in rock.lichen.patches {
    if patch is :living(age) and age > 300 and (rock.lattice.centers[id].x - 44).abs() < 2 {
      count += 1
    }
  }

  count
}

test "cells far from both supplies live by passing goods along" {
  var rock = sun_and_vein()
  play(edit rock, 3200)
  expect old_middlemen(rock) >= 8

  (sunny, middle, rich) =
    (cell_under(vec2(28, 27)), cell_under(vec2(44, 27)), cell_under(vec2(60, 27)))
  expect rock.supplies[middle] == Supply {}
  expect barter.is_keener(rock.market.stocks[sunny], rock.market.stocks[rich])
}

test "with a crack between the supplies, nobody in the middle lasts" {
  var rock = sun_and_vein()
  rock.paint(:crack, line(50, -1, 50, 56))
  play(edit rock, 3200)
  expect old_middlemen(rock) == 0
}

test "plain rock where the lichen has died stays bare until a shower, and is then overgrown" {
  var rock = sun_and_vein()
  play(edit rock, 3250)
  var dried = List<CellId>()
  for id, patch in rock.lichen.patches {
    // The far corners hear of no bargains, so only the rock near the river counts.
    is_near = (rock.lattice.centers[id] - lattice.extent / 2).length() < 22
    if patch is :dry and is_near and rock.supplies[id] == Supply {} { dried.push(id) }
  }

  play(edit rock, 100)
  expect dried.size > 100 and not dried.any(id => rock.lichen.is_alive(id))

  play(edit rock, 700)
  expect dried.count(id => rock.lichen.is_alive(id)) > dried.size / 2
}

test "a shower's cloud cuts the harvest of sugar to less than half" {
  var rock = Rock(1)
  rock.paint(:sun, line(30, 25, 30, 30))
  play(edit rock, 600)
  in_sunshine = harvest_of_a_turn(edit rock)
  rock.start_shower()
  play(edit rock, 195)
  expect 0 < harvest_of_a_turn(edit rock) < in_sunshine / 2
}

// Packed lunches have as much of one good as the other, so this leaves them out.
fn harvest_of_a_turn(edit rock: Rock) -> Int {
  before = rock.market.gathered.sugar - rock.market.gathered.minerals
  play(edit rock, rounds_per_turn)
  rock.market.gathered.sugar - rock.market.gathered.minerals - before
}

test "bare rock never holds any goods" {
  var rock = sun_and_vein()
  play(edit rock, 2000)
  expect rock.lichen.patches.has(:dry)
  for id in 0..cell_count {
    expect rock.lichen.is_alive(id) or rock.market.stocks[id] == barter.nothing
  }
}
