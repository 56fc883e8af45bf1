// Which cells the sun's sugar and the veins' minerals can get to. Goods only pass from one living
// cell to the next, and never across a crack.
import ./lattice { CellId, cell_count }
import ./lichen { Supply }
import ./rock { Rock }
import ./traffic { Good }

// For each cell, whether it lives by passing goods along. Doing well without a supply isn't enough,
// since a cell that's cut off can go on for minutes by buying newcomers' packed lunches.
pub fn middlemen(rock: Rock) -> List<Bool> {
  (gets_sugar, gets_minerals) = (reached_by(:sugar, rock), reached_by(:minerals, rock))
  List.filled_by(
    cell_count,
    cell => gets_sugar[cell] and gets_minerals[cell] and rock.lives_off_neighbors(cell),
  )
}

// For each cell, whether a route leads to it from a cell that harvests the good.
fn reached_by(good: Good, rock: Rock) -> List<Bool> {
  var is_reached = List.filled(cell_count, false), waiting = List<CellId>()
  for cell in 0..cell_count {
    if rock.lichen.is_alive(cell) and yields(rock.supplies[cell], good) {
      is_reached[cell] = true
      waiting.push(cell)
    }
  }

  while waiting.pop() is some(cell) {
    for way in rock.lattice.ways[cell] {
      is_open = not rock.market.cracks[way.border] and rock.lichen.is_alive(way.neighbor)
      if is_open and not is_reached[way.neighbor] {
        is_reached[way.neighbor] = true
        waiting.push(way.neighbor)
      }
    }
  }

  is_reached
}

fn yields(supply: Supply, good: Good) -> Bool {
  match good {
    :sugar => supply.sunlight > 0
    :minerals => supply.ore > 0
  }
}
