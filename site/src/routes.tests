import shading { vec2 }
import ./helpers/rocks { line, play }
import ./scenes { Scene }
import ./stroke { Stroke }

// Gives each cell the lowest number among those that it's joined to, by sweeping over the borders
// until nothing changes.
fn islands(rock: Rock) -> List<Int> {
  var island = List.filled_by(cell_count, cell => Int(cell))
  loop {
    before = copy island
    for index, border in rock.market.borders {
      (a, b) = (border.first, border.second)
      if rock.market.cracks[index] or not [a, b].all(cell => rock.lichen.is_alive(cell)) {
        continue
      }

      lowest = min(island[a], island[b])
      (island[a], island[b]) = (lowest, lowest)
    }

    if island == before { return island }
  }
}

// The cells that do well with no supply, and for each, whether its island has both goods.
fn dependents(rock: Rock) -> Map<Int, Bool> {
  island = islands(rock)
  var sunny = Set<Int>(), rich = Set<Int>()
  for cell, supply in rock.supplies {
    if supply.sunlight > 0 { sunny.add(island[cell]) }
    if supply.ore > 0 { rich.add(island[cell]) }
  }

  var found = Map<Int, Bool>()
  for cell, stock in rock.market.stocks {
    :living(age) = rock.lichen.patches[cell] else continue
    if rock.supplies[cell] == Supply {} and (age > 160 or min(stock.sugar, stock.minerals) > 300) {
      found[cell] = sunny.has(island[cell]) and rich.has(island[cell])
    }
  }

  found
}

test "the middlemen are the cells that do well with no supply, on an island that has both goods" {
  set_time_limit(120s)
  var rock = Scene.hillside.rock(), times_with_both_kinds = 0

  // This leaves the north-east with only ore.
  rock.paint(:crack, line(40, -1, 89, 36))
  for _ in 0..14 {
    play(edit rock, 200)
    found = dependents(rock)
    expect middlemen(rock) == List.filled_by(cell_count, cell => found.get(cell) == true)
    if found.values().has(true) and found.values().has(false) { times_with_both_kinds += 1 }
  }

  expect times_with_both_kinds >= 3
}

test "bare rock parts the goods as a crack does" {
  set_time_limit(120s)
  var rock = Rock(1), times_with_castaways = 0
  rock.paint(:sun, line(8, 22, 8, 32))
  rock.paint(:vein, Stroke.dot(vec2(82, 27)))
  for _ in 0..14 {
    play(edit rock, 200)
    found = dependents(rock)
    expect middlemen(rock) == List.filled_by(cell_count, cell => found.get(cell) == true)
    if found.values().has(false) { times_with_castaways += 1 }
  }

  expect times_with_castaways > 0
}
