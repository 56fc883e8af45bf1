// The boulder and the lichen that lives there, and one round of play. brushes.stet paints it.
import shading { Vec2 }
import ./balance { is_booked, is_booked_but_for }
import ./barter { UpperHand, suits_both }
import ./fates { crop_of, has_lived, has_turn, is_barren, is_own_doing, only_living_hold, starves }
import ./fracture { has_no_narrow_gap }
import ./grazers { Grazers, is_grazed }
import ./lattice { CellId, Lattice, cell_count }
import ./lichen { Lichen, Supply, harvest, rounds_per_turn }
import ./market { Deal, Market }
import ./prices { is_right_bargain }
import ./promises { after_swaps, could_swap, follow_on, goods_of, is_fair }
import ./weather { Weather }

part brushes

// `deals` has the receipts of the latest round.
pub type Rock {
  pub readonly lattice: Lattice,
  pub readonly supplies: List<Supply>,
  pub readonly market: Market,
  pub readonly lichen: Lichen,
  pub readonly grazers: Grazers = Grazers(),
  pub readonly weather: Weather = Weather {},
  pub readonly deals: List<Deal> = [],
  pub readonly round: Size = 0,
}
  claim @supplies.size == cell_count and @market.borders == @lattice.borders

  // Whatever the viewer does, only living cells hold goods, and they're all on the boulder.
  claim only_living_hold(@lichen.patches, @market.stocks)
  claim every cell: CellId {
    not @lichen.is_alive(cell) or not @lattice.ways[cell].is_empty()
  }

  // A cell has sun or ore only if that gives it something to harvest.
  claim every supply in @supplies {
    (supply.sunlight == 0 or harvest(supply).sugar > 0)
      and (supply.ore == 0 or harvest(supply).minerals > 0)
  }

  // Cracks that look joined are joined.
  claim has_no_narrow_gap(@lattice, @market.cracks)

  // The lens reads the receipts, even after a crack has been drawn over one.
  claim every deal in @deals {
    suits_both(deal.sugar_seller_had, deal.mineral_seller_had, deal.swap.sugar, deal.swap.minerals)
  }

pub fn Rock.new(seed: u32) -> Rock {
  honeycomb = Lattice()
  Rock {
    market: Market(honeycomb.borders),
    lattice: honeycomb,
    supplies: List.filled(cell_count, Supply {}),
    lichen: Lichen(seed),
  }
}

// Every pair of neighbors may swap, and then some of the cells have their turn to eat and grow.
pub fn Rock.play_round(edit self, upper_hand: UpperHand) {
  spec before = old self

  // Every swap suits both cells, and is across a border that isn't cracked.
  claim every deal in @deals { is_fair(deal, @market.borders, @market.cracks) }
  claim follow_on(@deals, before.market.stocks)

  // The upper hand sets the price of every swap.
  claim every deal in @deals {
    is_right_bargain(deal.sugar_seller_had, deal.mineral_seller_had, upper_hand, deal.swap)
  }

  // The round doesn't skip its trading.
  claim every border in 0..@market.borders.size {
    if could_swap(border, @market.borders, @market.cracks, before.market.stocks) {
      not @deals.is_empty()
    }
  }

  // Those swaps are the only way that goods pass between cells. Beyond them, what a living cell
  // holds is down to its own packed lunch, harvest and meal.
  claim every cell: CellId {
    if @lichen.is_alive(cell) {
      is_own_doing(
        after_swaps(cell, before.market.stocks, @deals),
        goods_of(@market.stocks[cell]),
        before.lichen.is_alive(cell),
        has_turn(before, cell),
        crop_of(before, cell),
      )
    }
  }

  // Whatever else a cell gains or loses, living or not, is in its own part of the books.
  claim is_booked_but_for(@deals, before.market, @market)

  // So without a swap, no cell gets sugar in the shade, or minerals away from a vein.
  claim every cell: CellId {
    traded = after_swaps(cell, before.market.stocks, @deals)
    if before.lichen.is_alive(cell) {
      (@supplies[cell].sunlight != 0 or @market.stocks[cell].sugar <= traded.sugar)
        and (@supplies[cell].ore != 0 or @market.stocks[cell].minerals <= traded.minerals)
    }
  }

  // The lichen can't grow across a crack, so plain rock that cracks surround stays bare.
  claim every region: Set<Int> {
    if is_barren(region, before) { is_barren(region, self) }
  }

  // A cell dies only if it starves or a snail eats it.
  claim every cell: CellId {
    if before.lichen.is_alive(cell) and not @lichen.is_alive(cell) {
      (has_turn(before, cell)
          and starves(after_swaps(cell, before.market.stocks, @deals), crop_of(before, cell)))
        or is_grazed(@lattice.centers[cell], @grazers.snails)
    }
  }

  // What's painted stays as it is.
  claim @market.cracks == before.market.cracks and identical(@supplies, before.supplies)
  claim identical(@lattice, before.lattice) and @round == before.round + 1

  @deals = @market.trade(upper_hand)
  @lichen.notice(@deals)
  @give_turns()
  @grazers.play_round(edit @lichen, edit @market, @lattice, @round)
  @weather.play_round()
  @round += 1
}

fn Rock.give_turns(edit self) {
  claim identical(self, Rock { ..old self, lichen: @lichen, market: @market })
  claim @market.cracks == old @market.cracks and is_booked(old @market, @market)
  claim every cell: CellId { has_lived(old self, self, cell, has_turn(old self, cell)) }
  claim every region: Set<Int> {
    if is_barren(region, old self) { is_barren(region, self) }
  }

  for cell in @round % rounds_per_turn..cell_count by rounds_per_turn {
    // The cells before this one have had any turn that they were due.
    invariant every other: CellId {
      has_lived(old self, self, other, other < cell and has_turn(old self, other))
    }

    prove has_turn(old self, cell)
    if not @lattice.ways[cell].is_empty() { @give_turn(cell) }
  }
}

fn Rock.give_turn(edit self, cell: CellId) {
  proved require not @lattice.ways[cell].is_empty()
  claim identical(self, Rock { ..old self, lichen: @lichen, market: @market })
  claim @market.cracks == old @market.cracks and is_booked(old @market, @market)
  claim every other: CellId { has_lived(old self, self, other, other == cell) }
  claim every region: Set<Int> {
    if is_barren(region, old self) { is_barren(region, self) }
  }

  // So a cell that starves can't be born again in the same round.
  claim every other: CellId {
    if other != cell and (old @lichen.patches)[other] is :dry { @lichen.patches[other] is :dry }
  }

  rain = @weather.rain_at(@lattice.centers[cell])
  if rain > 0.5 { @lichen.dampen(cell) }
  @lichen.take_turn(edit @market, cell, @lattice.ways[cell], @supplies[cell].under(rain))
}

pub fn Rock.start_shower(edit self) {
  claim identical(self, Rock { ..old self, weather: @weather })

  @weather.start_shower()
}

pub fn Rock.add_snail(edit self, at: Vec2) {
  claim identical(self, Rock { ..old self, grazers: @grazers })

  @grazers.add(at, @round + 2 * @grazers.snails.size)
}
