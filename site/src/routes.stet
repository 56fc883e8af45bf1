// Which cells live by trade alone: those that do well with no supply, and that both goods can get
// to. Goods only pass from one living cell to the next, and never across a crack.
import ./barter { Good }
import ./lattice { CellId, cell_count }
import ./lichen { Supply, packed_lunch, turns_on_lunch }
import ./promises { is_sealed }
import ./rock { Rock }

// For each cell, whether it lives by passing goods along. Doing well without a supply isn't enough,
// since a cell that's cut off can go on for minutes by buying newcomers' packed lunches.
pub fn middlemen(rock: Rock) -> List<Bool> {
  claim result.size == cell_count
  claim every cell: CellId {
    if result[cell] {
      rock.lichen.is_alive(cell) and rock.supplies[cell] == Supply {}
    }
  }

  // Nobody lives by trade on a side of a crack that has no sun, or that has no vein.
  claim every region: Set<Int>, is_inside: Bool, good: Good {
    if is_cut_off(good, region, is_inside, rock) {
      every cell: CellId { region.has(cell) != is_inside or not result[cell] }
    }
  }

  (gets_sugar, gets_minerals) = (reached_by(:sugar, rock), reached_by(:minerals, rock))
  List.filled_by(
    cell_count,
    cell => gets_sugar[cell] and gets_minerals[cell] and lives_off_neighbors(rock, cell),
  )
}

// Whether a cell with no supply has done what its packed lunch can't explain: it has outlived that,
// or has more of both goods. It may owe that to its neighbors, or to a supply that was since
// erased.
pub fn lives_off_neighbors(rock: Rock, cell: CellId) -> Bool {
  :living(age) = rock.lichen.patches[cell] else return false
  stock = rock.market.stocks[cell]
  has_thrived = stock.sugar > packed_lunch.sugar and stock.minerals > packed_lunch.minerals
  rock.supplies[cell] == Supply {} and (age > turns_on_lunch or has_thrived)
}

// For each cell, whether a route leads to it from a cell that harvests the good.
fn reached_by(good: Good, rock: Rock) -> List<Bool> {
  claim result.size == cell_count and stops_at_cracks(good, result, rock)

  var is_reached = List.filled(cell_count, false), waiting = List<CellId>()
  for cell in 0..cell_count {
    invariant is_reached.size == cell_count and stops_at_cracks(good, is_reached, rock)
    invariant every next in waiting { is_reached[next] }

    if rock.lichen.is_alive(cell) and yields(rock.supplies[cell], good) {
      is_reached[cell] = true
      waiting.push(cell)
    }
  }

  while waiting.pop() is some(cell) {
    invariant is_reached.size == cell_count and stops_at_cracks(good, is_reached, rock)
    invariant every next in waiting { is_reached[next] }

    for way in rock.lattice.ways[cell] {
      invariant is_reached.size == cell_count and stops_at_cracks(good, is_reached, rock)
      invariant is_reached[cell] and every next in waiting { is_reached[next] }

      is_open = not rock.market.cracks[way.border] and rock.lichen.is_alive(way.neighbor)
      if is_open and not is_reached[way.neighbor] {
        is_reached[way.neighbor] = true
        waiting.push(way.neighbor)
      }
    }
  }

  is_reached
}

fn yields(supply: Supply, good: Good) -> Bool {
  match good {
    :sugar => supply.sunlight > 0
    :minerals => supply.ore > 0
  }
}

// Cracks surround the region, and nothing on one side of them yields the good. `is_inside` says
// which side.
pub spec fn is_cut_off(good: Good, region: Set<Int>, is_inside: Bool, rock: Rock) -> Bool {
  is_sealed(region, rock.market.borders, rock.market.cracks) and every cell: CellId {
    supply = rock.supplies[cell]
    region.has(cell) != is_inside
      or (if good == :sugar { supply.sunlight } else { supply.ore }) == 0
  }
}

spec fn stops_at_cracks(good: Good, is_reached: [Bool], rock: Rock) -> Bool {
  every region: Set<Int>, is_inside: Bool {
    if is_cut_off(good, region, is_inside, rock) {
      every cell: CellId {
        region.has(cell) != is_inside or is_reached.get(cell) == false
      }
    }
  }
}
