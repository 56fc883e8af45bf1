// The words that the market's claims are written in, and two lemmas. None of this ever runs.
import ./barter { Stock, nothing, suits_both }
import ./lattice { Border, CellId, cell_count }
import ./market { Deal }

pub spec fn is_fair(deal: Deal, borders: [Border], cracks: [Bool]) -> Bool {
  deal.border < borders.size
    and deal.border < cracks.size
    and not cracks[deal.border]
    and joins(borders[deal.border], deal.buyer, deal.seller)
    and suits_both(deal.buyer_had, deal.seller_had, deal.swap.sugar, deal.swap.minerals)
}

spec fn joins(border: Border, a: CellId, b: CellId) -> Bool {
  (border.first == a and border.second == b) or (border.first == b and border.second == a)
}

// The border isn't cracked, and a swap of one for one would suit the cells on both sides.
pub spec fn could_swap(border: Int, borders: [Border], cracks: [Bool], stocks: [Stock]) -> Bool {
  cells = borders.get(border) else return false
  (first, second) = (stocks.get(cells.first) else nothing, stocks.get(cells.second) else nothing)
  cracks.get(border) == false
    and (suits_both(first, second, 1, 1) or suits_both(second, first, 1, 1))
}

// The receipt tells the truth, and no other cell was touched.
pub spec fn is_carried_out(deal: Deal, before: [Stock], after: [Stock]) -> Bool {
  before.size == cell_count
    and after.size == cell_count
    and before[deal.buyer] == deal.buyer_had
    and before[deal.seller] == deal.seller_had
    and after[deal.buyer].sugar == deal.buyer_had.sugar - deal.swap.sugar
    and after[deal.buyer].minerals == deal.buyer_had.minerals + deal.swap.minerals
    and after[deal.seller].sugar == deal.seller_had.sugar + deal.swap.sugar
    and after[deal.seller].minerals == deal.seller_had.minerals - deal.swap.minerals
    and every cell: CellId {
      cell == deal.buyer or cell == deal.seller or after[cell] == before[cell]
    }
}

pub spec fn is_unharmed(before: Stock, after: Stock) -> Bool {
  after == before or after.sugar * after.minerals > before.sugar * before.minerals
}

// Every border between the region and the rest of the rock is cracked.
pub spec fn is_sealed(region: Set<Int>, borders: [Border], cracks: [Bool]) -> Bool {
  every index, border in borders {
    region.has(border.first) == region.has(border.second) or cracks.get(index) == true
  }
}

// The sugar and the minerals that the region's cells hold between them.
pub spec fn held_in(region: Set<Int>, stocks: [Stock]) -> (Int, Int) {
  cells = range_list(0, cell_count)
  (
    cells.sum(k => share(region, k, stocks).sugar),
    cells.sum(k => share(region, k, stocks).minerals),
  )
}

spec fn share(region: Set<Int>, cell: Int, stocks: [Stock]) -> Stock {
  if region.has(cell) { stocks.get(cell) else nothing } else { nothing }
}

// A swap between two cells that are both in a region, or both outside it, leaves its totals alone.
pub proof fn stays_on_its_side(region: Set<Int>, deal: Deal, before: [Stock], after: [Stock]) {
  require deal.buyer != deal.seller and is_carried_out(deal, before, after)
  claim if region.has(deal.buyer) == region.has(deal.seller) {
    held_in(region, after) == held_in(region, before)
  }

  halfway = before.with_item_at(deal.buyer, after[deal.buyer])
  one_cell_changes(region, deal.buyer, before, halfway)
  one_cell_changes(region, deal.seller, halfway, after)
}

proof fn one_cell_changes(region: Set<Int>, cell: CellId, before: [Stock], after: [Stock]) {
  require before.size == cell_count and after.size == cell_count
  require every other: CellId { other == cell or after[other] == before[other] }
  claim held_in(region, after).0 - held_in(region, before).0
    == share(region, cell, after).sugar - share(region, cell, before).sugar
  claim held_in(region, after).1 - held_in(region, before).1
    == share(region, cell, after).minerals - share(region, cell, before).minerals

  cells = range_list(0, cell_count)
  sum_differs_at(
    cells,
    cell,
    k => share(region, k, before).sugar,
    k => share(region, k, after).sugar,
  )

  // The same goes for minerals.
  sum_differs_at(
    cells,
    cell,
    k => share(region, k, before).minerals,
    k => share(region, k, after).minerals,
  )
}
