// The words that the claims about life and death are written in. They take their numbers from
// README.md and not from the code, which they judge. None of this ever runs.
import ./barter { Stock, nothing }
import ./lattice { CellId, cell_count }
import ./lichen { Patch, Supply, harvest }
import ./promises { Goods, goods_of, is_sealed }
import ./rock { Rock }

pub spec fn lunch() -> Goods { Goods { sugar: 300, minerals: 300 } }

// What's left once a cell has stored its crop, as far as it has room, and eaten.
pub spec fn fed(had: Goods, crop: Stock) -> Goods {
  Goods {
    sugar: after_meal(had.sugar + crop.sugar),
    minerals: after_meal(had.minerals + crop.minerals),
  }
}

spec fn after_meal(units: Int) -> Int {
  stored = min(units, 50_000)
  stored - 1 - stored / 80
}

pub spec fn starves(had: Goods, crop: Stock) -> Bool {
  had.sugar + crop.sugar == 0 or had.minerals + crop.minerals == 0
}

// Bare rock holds no goods.
pub spec fn only_living_hold(patches: [Patch], stocks: [Stock]) -> Bool {
  patches.size == cell_count
    and stocks.size == cell_count
    and every cell: CellId { patches[cell] is :living(_) or stocks[cell] == nothing }
}

pub spec fn has_turn(rock: Rock, cell: CellId) -> Bool { cell % 8 == rock.round % 8 }

// What the cell's own patch of rock yields, in the weather of the moment.
pub spec fn crop_of(rock: Rock, cell: CellId) -> Stock {
  opaque

  claim rock.supplies[cell].sunlight != 0 or result.sugar == 0
  claim rock.supplies[cell].ore != 0 or result.minerals == 0

  harvest(rock.supplies[cell].under(rock.weather.rain_at(rock.lattice.centers[cell])))
}

// What life does to a cell that comes out of trading with `had`. No other cell comes into it. One
// that has just been born may or may not have had its first turn.
pub spec fn is_own_doing(
  had: Goods,
  has: Goods,
  was_alive: Bool,
  is_turn: Bool,
  crop: Stock,
) -> Bool {
  if was_alive {
    has == if is_turn { fed(had, crop) } else { had }
  } else {
    has == lunch() or (is_turn and has == fed(lunch(), crop))
  }
}

// The same for one cell from one rock to the next, where there's no trade or grazing between them.
pub spec fn has_lived(before: Rock, after: Rock, cell: CellId, is_turn: Bool) -> Bool {
  (had, has) = (goods_of(before.market.stocks[cell]), goods_of(after.market.stocks[cell]))
  (was_alive, crop) = (before.lichen.is_alive(cell), crop_of(before, cell))
  if after.lichen.is_alive(cell) {
    is_own_doing(had, has, was_alive, is_turn, crop)
  } else {
    not was_alive or (is_turn and starves(had, crop) and after.lichen.patches[cell] is :dry)
  }
}

// Cracks surround the region, and it has no life, sun or ore.
pub spec fn is_barren(region: Set<Int>, rock: Rock) -> Bool {
  is_sealed(region, rock.market.borders, rock.market.cracks) and every cell: CellId {
    not region.has(cell) or (not rock.lichen.is_alive(cell) and rock.supplies[cell] == Supply {})
  }
}
