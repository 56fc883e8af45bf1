// The words that the market's claims are written in, and two lemmas. None of this ever runs.
import ./barter { Stock, nothing, suits_both }
import ./lattice { Border, CellId, cell_count }
import ./market { Deal, Market }

pub spec fn is_fair(deal: Deal, borders: [Border], cracks: [Bool]) -> Bool {
  deal.border < borders.size
    and deal.border < cracks.size
    and not cracks[deal.border]
    and joins(borders[deal.border], deal.sugar_seller, deal.mineral_seller)
    and suits_both(
      deal.sugar_seller_had, deal.mineral_seller_had, deal.swap.sugar, deal.swap.minerals,
    )
}

pub spec fn joins(border: Border, a: CellId, b: CellId) -> Bool {
  (border.first == a and border.second == b) or (border.first == b and border.second == a)
}

// The border isn't cracked, and a swap of one for one would suit the cells on both sides.
pub spec fn could_swap(border: Int, borders: [Border], cracks: [Bool], stocks: [Stock]) -> Bool {
  cells = borders.get(border) else return false
  (first, second) = (stocks.get(cells.first) else nothing, stocks.get(cells.second) else nothing)
  cracks.get(border) == false
    and (suits_both(first, second, 1, 1) or suits_both(second, first, 1, 1))
}

// If the border's cells could have swapped one for one, at least one of them is now better off.
pub spec fn had_its_chance(
  border: Int,
  borders: [Border],
  cracks: [Bool],
  before: [Stock],
  after: [Stock],
) -> Bool {
  cells = borders.get(border) else return false
  not could_swap(border, borders, cracks, before)
    or has_gained(before.get(cells.first) else nothing, after.get(cells.first) else nothing)
    or has_gained(before.get(cells.second) else nothing, after.get(cells.second) else nothing)
}

// The receipt tells the truth, and no other cell was touched.
pub spec fn is_carried_out(deal: Deal, before: [Stock], after: [Stock]) -> Bool {
  before.size == cell_count
    and after.size == cell_count
    and before[deal.sugar_seller] == deal.sugar_seller_had
    and before[deal.mineral_seller] == deal.mineral_seller_had
    and after[deal.sugar_seller].sugar == deal.sugar_seller_had.sugar - deal.swap.sugar
    and after[deal.sugar_seller].minerals == deal.sugar_seller_had.minerals + deal.swap.minerals
    and after[deal.mineral_seller].sugar == deal.mineral_seller_had.sugar + deal.swap.sugar
    and after[deal.mineral_seller].minerals == deal.mineral_seller_had.minerals - deal.swap.minerals
    and every cell: CellId {
      cell == deal.sugar_seller or cell == deal.mineral_seller or after[cell] == before[cell]
    }
}

// A stock that a claim has worked out, which isn't known to be in range.
pub spec data Goods { sugar: Int, minerals: Int }

pub spec fn goods_of(stock: Stock) -> Goods {
  Goods { sugar: stock.sugar, minerals: stock.minerals }
}

// What a cell comes to hold, going only by what the receipts say that it paid and got.
pub spec fn after_swaps(cell: CellId, before: [Stock], deals: [Deal]) -> Goods {
  had = before.get(cell) else nothing
  Goods {
    sugar: had.sugar + deals.sum(deal => sugar_to(cell, deal)),
    minerals: had.minerals + deals.sum(deal => minerals_to(cell, deal)),
  }
}

spec fn sugar_to(cell: CellId, deal: Deal) -> Int {
  if cell == deal.sugar_seller {
    -deal.swap.sugar
  } else if cell == deal.mineral_seller {
    deal.swap.sugar
  } else {
    0
  }
}

spec fn minerals_to(cell: CellId, deal: Deal) -> Int {
  if cell == deal.sugar_seller {
    deal.swap.minerals
  } else if cell == deal.mineral_seller {
    -deal.swap.minerals
  } else {
    0
  }
}

// Each receipt says that its cells had just what the receipts before it left them.
pub spec fn follow_on(deals: [Deal], before: [Stock]) -> Bool {
  every k, deal in deals {
    goods_of(deal.sugar_seller_had) == after_swaps(deal.sugar_seller, before, deals[..k])
      and goods_of(deal.mineral_seller_had) == after_swaps(deal.mineral_seller, before, deals[..k])
  }
}

pub spec fn has_same_goods(market: Market, other: Market) -> Bool {
  market.stocks == other.stocks
    and market.gathered == other.gathered
    and market.used == other.used
    and market.gathered_by == other.gathered_by
    and market.used_by == other.used_by
}

pub spec fn is_unharmed(before: Stock, after: Stock) -> Bool {
  after == before or has_gained(before, after)
}

pub spec fn has_gained(before: Stock, after: Stock) -> Bool {
  well_being(after) > well_being(before)
}

spec fn well_being(stock: Stock) -> Int {
  opaque
  stock.sugar * stock.minerals
}

// Every border between the region and the rest of the rock is cracked.
pub spec fn is_sealed(region: Set<Int>, borders: [Border], cracks: [Bool]) -> Bool {
  every index, border in borders {
    region.has(border.first) == region.has(border.second) or cracks.get(index) == true
  }
}

// The sugar and the minerals that the region's cells hold between them.
pub spec fn held_in(region: Set<Int>, stocks: [Stock]) -> (Int, Int) {
  cells = range_list(0, cell_count)
  (
    cells.sum(k => share(region, k, stocks).sugar),
    cells.sum(k => share(region, k, stocks).minerals),
  )
}

spec fn share(region: Set<Int>, cell: Int, stocks: [Stock]) -> Stock {
  if region.has(cell) { stocks.get(cell) else nothing } else { nothing }
}

// A swap between two cells that are both in a region, or both outside it, leaves its totals alone.
pub proof fn stays_on_its_side(region: Set<Int>, deal: Deal, before: [Stock], after: [Stock]) {
  require deal.sugar_seller != deal.mineral_seller and is_carried_out(deal, before, after)
  claim if region.has(deal.sugar_seller) == region.has(deal.mineral_seller) {
    held_in(region, after) == held_in(region, before)
  }

  halfway = before.with_item_at(deal.sugar_seller, after[deal.sugar_seller])
  one_cell_changes(region, deal.sugar_seller, before, halfway)
  one_cell_changes(region, deal.mineral_seller, halfway, after)
}

proof fn one_cell_changes(region: Set<Int>, cell: CellId, before: [Stock], after: [Stock]) {
  require before.size == cell_count and after.size == cell_count
  require every other: CellId { other == cell or after[other] == before[other] }
  claim held_in(region, after).0 - held_in(region, before).0
    == share(region, cell, after).sugar - share(region, cell, before).sugar
  claim held_in(region, after).1 - held_in(region, before).1
    == share(region, cell, after).minerals - share(region, cell, before).minerals

  cells = range_list(0, cell_count)

  // The two sums of sugar differ only in this cell's share.
  sum_differs_at(
    cells,
    cell,
    k => share(region, k, before).sugar,
    k => share(region, k, after).sugar,
  )

  // The same goes for minerals.
  sum_differs_at(
    cells,
    cell,
    k => share(region, k, before).minerals,
    k => share(region, k, after).minerals,
  )
}
