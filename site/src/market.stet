// Every cell's goods, and the only ways in which they can move. Other modules can't write a
// Market's fields, so its rules hold whatever they do.
import ./balance { is_booked }
import ./barter { Stock, Swap, UpperHand, capacity, haggle, nothing }
import ./lattice { Border, CellId, cell_count }
import ./prices { is_right_bargain }
import ./promises {
  after_swaps, could_swap, follow_on, goods_of, had_its_chance, has_gained, held_in, is_carried_out,
  is_fair, is_sealed, is_unharmed, stays_on_its_side,
}

pub data Totals { sugar: Int = 0, minerals: Int = 0 }

pub fn Totals.add(edit self, sugar: Int, minerals: Int) {
  @sugar += sugar
  @minerals += minerals
}

// A receipt for one swap, with what the two cells had just before it.
pub data Deal {
  border: Size,
  sugar_seller: CellId,
  mineral_seller: CellId,
  swap: Swap,
  sugar_seller_had: Stock,
  mineral_seller_had: Stock,
}

// `cracks` says which of the borders are cracked. `gathered_by` and `used_by` have each cell's part
// of the books, counting every cell that has ever lived on its patch of rock.
pub type Market {
  pub readonly stocks: List<Stock>,
  pub readonly borders: List<Border>,
  pub readonly cracks: List<Bool>,
  pub readonly gathered: Totals = Totals {},
  pub readonly used: Totals = Totals {},
  pub readonly gathered_by: List<Totals> = List.filled(cell_count, Totals {}),
  pub readonly used_by: List<Totals> = List.filled(cell_count, Totals {}),
} where stocks.size == cell_count and cracks.size == borders.size
  claim @gathered_by.size == cell_count and @used_by.size == cell_count

  // The books always balance: the cells hold just what they've gathered and haven't used.
  claim @stocks.sum(stock => stock.sugar) == @gathered.sugar - @used.sugar
  claim @stocks.sum(stock => stock.minerals) == @gathered.minerals - @used.minerals

  // The cells' parts add up to the books.
  claim @gathered_by.sum(part => part.sugar) == @gathered.sugar
  claim @gathered_by.sum(part => part.minerals) == @gathered.minerals
  claim @used_by.sum(part => part.sugar) == @used.sugar
  claim @used_by.sum(part => part.minerals) == @used.minerals

pub fn Market.new(borders: [Border]) -> Market {
  Market {
    stocks: List.filled(cell_count, nothing),
    borders,
    cracks: List.filled(borders.size, false),
  }
}

// Counts what the cells hold, one by one.
pub fn Market.held(self) -> Totals {
  Totals {
    sugar: @stocks.sum(stock => stock.sugar),
    minerals: @stocks.sum(stock => stock.minerals),
  }
}

// Gives a cell goods from outside the market, as far as it has room.
pub fn Market.gather(edit self, cell: CellId, goods: Stock) {
  claim @stocks[cell].sugar == min(old @stocks[cell].sugar + goods.sugar, capacity)
  claim @stocks[cell].minerals == min(old @stocks[cell].minerals + goods.minerals, capacity)
  claim @stocks == (old @stocks).with_item_at(cell, @stocks[cell])
  claim is_booked(old self, self)
  claim @gathered_by == (old @gathered_by).with_item_at(cell, @gathered_by[cell])
  claim identical(self, Market {
    ..old self,
    stocks: @stocks,
    gathered: @gathered,
    gathered_by: @gathered_by,
  })

  had = @stocks[cell]
  has = Stock {
    sugar: min(had.sugar + goods.sugar, capacity),
    minerals: min(had.minerals + goods.minerals, capacity),
  }

  @gathered.add(has.sugar - had.sugar, has.minerals - had.minerals)
  @gathered_by[cell].add(has.sugar - had.sugar, has.minerals - had.minerals)
  @stocks[cell] = has
}

// Takes goods out of the market. If the cell is short of either, it keeps both and this is false.
pub fn Market.use_up(edit self, cell: CellId, goods: Stock) -> ignorable Bool {
  spec before = old @stocks[cell]
  claim result == (goods.sugar <= before.sugar and goods.minerals <= before.minerals)
  claim @stocks[cell].sugar == before.sugar - (if result { goods.sugar } else { 0 })
  claim @stocks[cell].minerals == before.minerals - (if result { goods.minerals } else { 0 })
  claim @stocks == (old @stocks).with_item_at(cell, @stocks[cell])
  claim is_booked(old self, self)
  claim @used_by == (old @used_by).with_item_at(cell, @used_by[cell])
  claim identical(self, Market { ..old self, stocks: @stocks, used: @used, used_by: @used_by })

  had = @stocks[cell]
  if had.sugar < goods.sugar or had.minerals < goods.minerals { return false }
  @used.add(goods.sugar, goods.minerals)
  @used_by[cell].add(goods.sugar, goods.minerals)
  @stocks[cell] = Stock { sugar: had.sugar - goods.sugar, minerals: had.minerals - goods.minerals }
  true
}

pub fn Market.set_crack(edit self, border: Size, is_cracked: Bool) {
  require border < @borders.size
  claim @cracks == (old @cracks).with_item_at(border, is_cracked)
  claim identical(self, Market { ..old self, cracks: @cracks })

  @cracks[border] = is_cracked
}

// One round of trade, in which each pair of neighbors has one chance to swap.
pub fn Market.trade(edit self, upper_hand: UpperHand) -> List<Deal> {
  // Trading never creates or destroys a unit of either good, or touches the books.
  claim @stocks.sum(stock => stock.sugar) == (old @stocks).sum(stock => stock.sugar)
  claim @stocks.sum(stock => stock.minerals) == (old @stocks).sum(stock => stock.minerals)
  claim identical(self, Market { ..old self, stocks: @stocks })

  // Every swap suits both cells, and is across a border that isn't cracked.
  claim every deal in result { is_fair(deal, @borders, @cracks) }

  // The upper hand sets the price of every swap.
  claim every deal in result {
    is_right_bargain(deal.sugar_seller_had, deal.mineral_seller_had, upper_hand, deal.swap)
  }

  // The receipts account for all that the round changed, and no pair swaps twice.
  claim every cell: CellId {
    goods_of(@stocks[cell]) == after_swaps(cell, old @stocks, result)
  }

  claim follow_on(result, old @stocks)
  claim every k in 1..result.size { result[k - 1].border < result[k].border }

  // No pair is passed over. If both would gain from a swap of one for one, then at least one ends
  // the round better off, though that may be by a swap with another neighbor who was asked first.
  claim every border in 0..@borders.size {
    had_its_chance(border, @borders, @cracks, old @stocks, @stocks)
  }

  // No cell is harmed: it either has just what it had, or is better off.
  claim every cell: CellId { is_unharmed((old @stocks)[cell], @stocks[cell]) }

  // A cell with nothing is given nothing, so goods never land on bare rock.
  claim every cell: CellId { (old @stocks)[cell] != nothing or @stocks[cell] == nothing }

  // Nothing leaks into or out of any group of cells that cracks surround.
  claim every region: Set<Int> {
    if is_sealed(region, @borders, @cracks) {
      held_in(region, @stocks) == held_in(region, old @stocks)
    }
  }

  var deals = List<Deal>()
  for border in 0..@borders.size {
    invariant every deal in deals { deal.border < border }
    invariant every cell: CellId { is_unharmed((old @stocks)[cell], @stocks[cell]) }
    invariant every asked in 0..border {
      had_its_chance(asked, @borders, @cracks, old @stocks, @stocks)
    }

    spec before = @stocks
    deal = @trade_across(border, upper_hand) else continue

    // The swap's border isn't cracked, so its two cells are on the same side of any seal.
    prove every region: Set<Int> {
      if is_sealed(region, @borders, @cracks) {
        held_in(region, @stocks) == held_in(region, before)
      }
    } by {
      stays_on_its_side(region, deal, before, @stocks)
    }

    deals.push(deal)
  }

  deals
}

fn Market.trade_across(edit self, border: Size, upper_hand: UpperHand) -> Deal? {
  proved require border < @borders.size
  claim identical(self, Market { ..old self, stocks: @stocks })
  claim match result {
    none => @stocks == old @stocks
    some(deal) => is_fair(deal, @borders, @cracks) and is_carried_out(deal, old @stocks, @stocks)
  }

  claim if result is some(deal) {
    deal.border == border
      and is_right_bargain(deal.sugar_seller_had, deal.mineral_seller_had, upper_hand, deal.swap)
      and has_gained((old @stocks)[deal.sugar_seller], @stocks[deal.sugar_seller])
      and has_gained((old @stocks)[deal.mineral_seller], @stocks[deal.mineral_seller])
  }

  // Neighbors who would both gain from a swap of one for one don't miss their chance.
  claim if could_swap(border, @borders, @cracks, old @stocks) { result is not none }

  if @cracks[border] { return none }
  (a, b) = (@borders[border].first, @borders[border].second)
  (sugar_seller, mineral_seller) = if barter.is_keener(@stocks[a], @stocks[b]) {
    (a, b)
  } else {
    (b, a)
  }

  (sugar_seller_had, mineral_seller_had) = (@stocks[sugar_seller], @stocks[mineral_seller])
  swap = try haggle(sugar_seller_had, mineral_seller_had, upper_hand)
  deal = Deal { border, sugar_seller, mineral_seller, swap, sugar_seller_had, mineral_seller_had }
  @stocks[sugar_seller] = deal.sugar_seller_has()
  @stocks[mineral_seller] = deal.mineral_seller_has()
  deal
}

pub fn Deal.sugar_seller_has(self) -> Stock {
  Stock {
    sugar: @sugar_seller_had.sugar - @swap.sugar,
    minerals: @sugar_seller_had.minerals + @swap.minerals,
  }
}

pub fn Deal.mineral_seller_has(self) -> Stock {
  Stock {
    sugar: @mineral_seller_had.sugar + @swap.sugar,
    minerals: @mineral_seller_had.minerals - @swap.minerals,
  }
}
