// The words that the claims about plots are written in, and the lemmas that show that their
// accounts balance. None of this ever runs.
import ./barter { Good }
import ./lattice { CellId, cell_count }
import ./market { Deal, Market, Totals }
import ./plot { Plot, Tally }

pub spec fn amount(totals: Totals, good: Good) -> Int {
  if good == :sugar { totals.sugar } else { totals.minerals }
}

pub spec fn held_by(cell: Int, market: Market, good: Good) -> Int {
  stock = market.stocks.get(cell) else return 0
  if good == :sugar { stock.sugar } else { stock.minerals }
}

pub spec fn part_of(cell: Int, parts: [Totals], good: Good) -> Int {
  part = parts.get(cell) else return 0
  amount(part, good)
}

// What a cell holds that its own gathering and eating don't explain.
pub spec fn surplus(cell: Int, market: Market, good: Good) -> Int {
  held_by(cell, market, good)
    - part_of(cell, market.gathered_by, good)
    + part_of(cell, market.used_by, good)
}

// All that the cells gained or lost is written in their own parts of the books.
pub spec fn is_booked(before: Market, after: Market) -> Bool {
  every cell: CellId, good: Good { surplus(cell, after, good) == surplus(cell, before, good) }
}

// The same, except for what these receipts say that they paid and got.
pub spec fn is_booked_but_for(deals: [Deal], before: Market, after: Market) -> Bool {
  every cell: CellId, good: Good {
    surplus(cell, after, good)
      == surplus(cell, before, good) + deals.sum(deal => gain(cell, deal, good))
  }
}

pub spec fn gain(cell: Int, deal: Deal, good: Good) -> Int {
  if cell == giver(deal, good) {
    -lot(deal, good)
  } else if cell == taker(deal, good) {
    lot(deal, good)
  } else {
    0
  }
}

spec fn giver(deal: Deal, good: Good) -> CellId {
  if good == :sugar { deal.sugar_seller } else { deal.mineral_seller }
}

spec fn taker(deal: Deal, good: Good) -> CellId {
  if good == :sugar { deal.mineral_seller } else { deal.sugar_seller }
}

spec fn lot(deal: Deal, good: Good) -> Int {
  if good == :sugar { deal.swap.sugar } else { deal.swap.minerals }
}

// A number that only counts for a cell in the plot.
pub spec fn if_inside(is_inside: [Bool], cell: Int, number: Int) -> Int {
  if is_inside.get(cell) == true { number } else { 0 }
}

// What a swap brings into a plot from a cell outside it.
pub spec fn inflow(is_inside: [Bool], deal: Deal, good: Good) -> Int {
  if is_inside.get(giver(deal, good)) == true {
    0
  } else {
    if_inside(is_inside, taker(deal, good), lot(deal, good))
  }
}

// What a swap takes out of a plot to a cell outside it.
pub spec fn outflow(is_inside: [Bool], deal: Deal, good: Good) -> Int {
  if is_inside.get(taker(deal, good)) == true {
    0
  } else {
    if_inside(is_inside, giver(deal, good), lot(deal, good))
  }
}

// The later plot is the earlier one, with just these receipts added to Came in and Went out.
pub spec fn has_counted(deals: [Deal], before: Plot, after: Plot) -> Bool {
  after.letter == before.letter
    and after.is_inside == before.is_inside
    and after.counts_from == before.counts_from
    and after.opening == before.opening
    and every good: Good {
      amount(after.came_in, good)
          == amount(before.came_in, good) + deals.sum(deal => inflow(before.is_inside, deal, good))
        and amount(after.went_out, good)
          == amount(before.went_out, good)
            + deals.sum(deal => outflow(before.is_inside, deal, good))
    }
}

pub spec fn surplus_in(is_inside: [Bool], market: Market, good: Good) -> Int {
  range_list(0, cell_count).sum(cell => if_inside(is_inside, cell, surplus(cell, market, good)))
}

pub spec fn surplus_of(counted: Tally, good: Good) -> Int {
  amount(counted.held, good) - amount(counted.gathered, good) + amount(counted.used, good)
}

// Since the plot's accounts began, its surplus has risen by just what came in less what went out.
pub spec fn is_balanced(watched: Plot, market: Market) -> Bool {
  every good: Good {
    surplus_in(watched.is_inside, market, good)
      == surplus_of(watched.opening, good)
        + amount(watched.came_in, good)
        - amount(watched.went_out, good)
  }
}

// A plot that counts a round's receipts is still balanced after that round.
pub proof fn stays_balanced(deals: [Deal], before: Market, after: Market, was: Plot, now: Plot) {
  require is_booked_but_for(deals, before, after) and has_counted(deals, was, now)
  require is_balanced(was, before)
    and every deal in deals { deal.sugar_seller != deal.mineral_seller }
  claim is_balanced(now, after)

  // The same argument holds for each good.
  surplus_follows_swaps(deals, before, after, was.is_inside, :sugar)
  surplus_follows_swaps(deals, before, after, was.is_inside, :minerals)
}

proof fn surplus_follows_swaps(
  deals: [Deal],
  before: Market,
  after: Market,
  is_inside: [Bool],
  good: Good,
) {
  require is_booked_but_for(deals, before, after)
    and every deal in deals { deal.sugar_seller != deal.mineral_seller }
  claim surplus_in(is_inside, after, good)
    == surplus_in(is_inside, before, good)
      + deals.sum(deal => inflow(is_inside, deal, good))
      - deals.sum(deal => outflow(is_inside, deal, good))

  prove every deal in deals {
    inflow(is_inside, deal, good) - outflow(is_inside, deal, good)
      == range_list(0, cell_count).sum(cell => if_inside(is_inside, cell, gain(cell, deal, good)))
  } by {
    one_swap(deal, is_inside, good)
  }

  // The gains add up the same cell by cell as they do swap by swap.
  sum_by_rows_or_columns(
    range_list(0, cell_count),
    deals,
    (cell, deal) => if_inside(is_inside, cell, gain(cell, deal, good)),
    cell => if_inside(is_inside, cell, surplus(cell, after, good))
      - if_inside(is_inside, cell, surplus(cell, before, good)),
    deal => inflow(is_inside, deal, good) - outflow(is_inside, deal, good),
  )
}

// A swap within the plot cancels out, so only one across its edge changes what it has.
proof fn one_swap(deal: Deal, is_inside: [Bool], good: Good) {
  require deal.sugar_seller != deal.mineral_seller
  claim range_list(0, cell_count).sum(cell => if_inside(is_inside, cell, gain(cell, deal, good)))
    == inflow(is_inside, deal, good) - outflow(is_inside, deal, good)

  cells = range_list(0, cell_count)
  sum_differs_at(
    cells,
    deal.sugar_seller,
    cell => if_inside(is_inside, cell, gain(cell, deal, good)),
    cell => if cell == deal.mineral_seller {
      if_inside(is_inside, cell, gain(cell, deal, good))
    } else {
      0
    },
  )
  sum_differs_at(
    cells,
    deal.mineral_seller,
    cell => if cell == deal.mineral_seller {
      if_inside(is_inside, cell, gain(cell, deal, good))
    } else {
      0
    },
    _ => 0,
  )
}
