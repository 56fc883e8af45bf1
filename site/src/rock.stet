// The boulder, what's painted on it, and the lichen that lives there.
import shading { Vec2, noise, smoothstep }
import ./balance { is_booked, is_booked_but_for }
import ./barter { UpperHand, suits_both }
import ./fates { crop_of, has_lived, has_turn, is_barren, is_own_doing, only_living_hold, starves }
import ./fracture { has_no_narrow_gap, is_cracked_rightly, is_hemmed_in }
import ./grazers { Grazers, is_grazed }
import ./lattice { CellId, Lattice, cell_count }
import ./lichen { Lichen, Supply, harvest, packed_lunch, rounds_per_turn, turns_on_lunch }
import ./market { Deal, Market }
import ./prices { is_right_bargain }
import ./promises { after_swaps, could_swap, follow_on, goods_of, has_same_goods, is_fair }
import ./stroke { Stroke }
import ./weather { Weather }

// `reach` is how far from the stroke a brush has any effect.
pub table Brush | reach: F32 {
  sun           | 4.6
  vein          | 1.9
  crack         | fracture.half_width
  eraser        | 3.2
}

// Paint is faint at its edge, so its ring is a little inside its reach. The eraser's edge is hard.
pub fn Brush.ring_radius(self) -> F32 {
  if self == :eraser { @reach } else { @reach * 0.85 }
}

// `deals` has the receipts of the latest round.
pub type Rock {
  pub readonly lattice: Lattice,
  pub readonly supplies: List<Supply>,
  pub readonly market: Market,
  pub readonly lichen: Lichen,
  pub readonly grazers: Grazers = Grazers(),
  pub readonly weather: Weather = Weather {},
  pub readonly deals: List<Deal> = [],
  pub readonly round: Size = 0,
}
  claim @supplies.size == cell_count and @market.borders == @lattice.borders

  // Whatever the viewer does, only living cells hold goods, and they're all on the boulder.
  claim only_living_hold(@lichen.patches, @market.stocks)
  claim every cell: CellId {
    not @lichen.is_alive(cell) or not @lattice.ways[cell].is_empty()
  }

  // A cell has sun or ore only if that gives it something to harvest.
  claim every supply in @supplies {
    (supply.sunlight == 0 or harvest(supply).sugar > 0)
      and (supply.ore == 0 or harvest(supply).minerals > 0)
  }

  // Cracks that look joined are joined.
  claim has_no_narrow_gap(@lattice, @market.cracks)

  // The lens reads the receipts, even after a crack has been drawn over one.
  claim every deal in @deals {
    suits_both(deal.sugar_seller_had, deal.mineral_seller_had, deal.swap.sugar, deal.swap.minerals)
  }

pub fn Rock.new(seed: u32) -> Rock {
  honeycomb = Lattice()
  Rock {
    market: Market(honeycomb.borders),
    lattice: honeycomb,
    supplies: List.filled(cell_count, Supply {}),
    lichen: Lichen(seed),
  }
}

// Every pair of neighbors may swap, and then some of the cells have their turn to eat and grow.
pub fn Rock.play_round(edit self, upper_hand: UpperHand = :neither) {
  spec before = old self

  // Every swap suits both cells, and is across a border that isn't cracked.
  claim every deal in @deals { is_fair(deal, @market.borders, @market.cracks) }
  claim follow_on(@deals, before.market.stocks)

  // The upper hand sets the price of every swap.
  claim every deal in @deals {
    is_right_bargain(deal.sugar_seller_had, deal.mineral_seller_had, upper_hand, deal.swap)
  }

  // The round doesn't skip its trading.
  claim every border in 0..@market.borders.size {
    if could_swap(border, @market.borders, @market.cracks, before.market.stocks) {
      not @deals.is_empty()
    }
  }

  // Those swaps are the only way that goods pass between cells. Beyond them, what a living cell
  // holds is down to its own packed lunch, harvest and meal.
  claim every cell: CellId {
    if @lichen.is_alive(cell) {
      is_own_doing(
        after_swaps(cell, before.market.stocks, @deals),
        goods_of(@market.stocks[cell]),
        before.lichen.is_alive(cell),
        has_turn(before, cell),
        crop_of(before, cell),
      )
    }
  }

  // Whatever else a cell gains or loses, living or not, is in its own part of the books.
  claim is_booked_but_for(@deals, before.market, @market)

  // So without a swap, no cell gets sugar in the shade, or minerals away from a vein.
  claim every cell: CellId {
    traded = after_swaps(cell, before.market.stocks, @deals)
    if before.lichen.is_alive(cell) {
      (@supplies[cell].sunlight != 0 or @market.stocks[cell].sugar <= traded.sugar)
        and (@supplies[cell].ore != 0 or @market.stocks[cell].minerals <= traded.minerals)
    }
  }

  // The lichen can't grow across a crack, so plain rock that cracks surround stays bare.
  claim every region: Set<Int> {
    if is_barren(region, before) { is_barren(region, self) }
  }

  // A cell dies only if it starves or a snail eats it.
  claim every cell: CellId {
    if before.lichen.is_alive(cell) and not @lichen.is_alive(cell) {
      (has_turn(before, cell)
          and starves(after_swaps(cell, before.market.stocks, @deals), crop_of(before, cell)))
        or is_grazed(@lattice.centers[cell], @grazers.snails)
    }
  }

  // What's painted stays as it is.
  claim @market.cracks == before.market.cracks and identical(@supplies, before.supplies)
  claim identical(@lattice, before.lattice) and @round == before.round + 1

  @deals = @market.trade(upper_hand: upper_hand)
  @lichen.notice(@deals)
  @give_turns()
  @grazers.play_round(edit @lichen, edit @market, @lattice, @round)
  @weather.play_round()
  @round += 1
}

fn Rock.give_turns(edit self) {
  claim identical(self, Rock { ..old self, lichen: @lichen, market: @market })
  claim @market.cracks == old @market.cracks and is_booked(old @market, @market)
  claim every cell: CellId { has_lived(old self, self, cell, has_turn(old self, cell)) }
  claim every region: Set<Int> {
    if is_barren(region, old self) { is_barren(region, self) }
  }

  for cell in @round % rounds_per_turn..cell_count by rounds_per_turn {
    // The cells before this one have had any turn that they were due.
    invariant every other: CellId {
      has_lived(old self, self, other, other < cell and has_turn(old self, other))
    }

    prove has_turn(old self, cell)
    if not @lattice.ways[cell].is_empty() { @give_turn(cell) }
  }
}

fn Rock.give_turn(edit self, cell: CellId) {
  proved require not @lattice.ways[cell].is_empty()
  claim identical(self, Rock { ..old self, lichen: @lichen, market: @market })
  claim @market.cracks == old @market.cracks and is_booked(old @market, @market)
  claim every other: CellId { has_lived(old self, self, other, other == cell) }
  claim every region: Set<Int> {
    if is_barren(region, old self) { is_barren(region, self) }
  }

  // So a cell that starves can't be born again in the same round.
  claim every other: CellId {
    if other != cell and (old @lichen.patches)[other] is :dry { @lichen.patches[other] is :dry }
  }

  rain = @weather.rain_at(@lattice.centers[cell])
  if rain > 0.5 { @lichen.dampen(cell) }
  @lichen.take_turn(edit @market, cell, @lattice.ways[cell], @supplies[cell].under(rain))
}

// Whether a cell with no supply has done what its packed lunch can't explain: it has outlived that,
// or has more of both goods. It may owe that to its neighbors, or to a supply that was since
// erased.
pub fn Rock.lives_off_neighbors(self, cell: CellId) -> Bool {
  :living(age) = @lichen.patches[cell] else return false
  stock = @market.stocks[cell]
  has_thrived = stock.sugar > packed_lunch.sugar and stock.minerals > packed_lunch.minerals
  @supplies[cell] == Supply {} and (age > turns_on_lunch or has_thrived)
}

pub fn Rock.start_shower(edit self) {
  claim identical(self, Rock { ..old self, weather: @weather })

  @weather.start_shower()
}

pub fn Rock.add_snail(edit self, at: Vec2) {
  claim identical(self, Rock { ..old self, grazers: @grazers })

  @grazers.add(at, @round + 2 * @grazers.snails.size)
}

pub fn Rock.paint(edit self, brush: Brush, stroke: Stroke) {
  // No brush touches any goods, the books or a cell's life.
  claim identical(self, Rock {
    ..old self,
    supplies: @supplies,
    market: @market,
    grazers: @grazers,
  })

  claim has_same_goods(@market, old @market)

  // Only the crack brush makes a crack. Only the eraser mends one, and only within its reach.
  claim match brush {
    :sun | :vein => @market.cracks == old @market.cracks
    :crack => is_cracked_rightly(stroke, @lattice, old @market.cracks, @market.cracks)
    :eraser => is_mended_rightly(stroke, @lattice, old @market.cracks, @market.cracks)
  }

  // Sunlight leaves veins alone, a vein leaves sunlight alone, and a crack leaves both.
  claim every cell: CellId {
    (had, has) = ((old @supplies)[cell], @supplies[cell])
    (brush is :sun | :eraser or identical(has.sunlight, had.sunlight))
      and (brush is :vein | :eraser or identical(has.ore, had.ore))
  }

  // Only the eraser takes away sun, ore or a snail, and it adds no sun or ore.
  claim brush == :eraser or identical(@grazers, old @grazers)
  claim every cell: CellId {
    (had, has) = ((old @supplies)[cell], @supplies[cell])
    if brush == :eraser {
      identical(has, had) or has == Supply {}
    } else {
      not (has.sunlight < had.sunlight or has.ore < had.ore)
    }
  }

  match brush {
    :sun | :vein => @paint_supplies(brush, stroke)
    :crack => @crack(stroke)
    :eraser => {
      @paint_supplies(brush, stroke)
      @mend(stroke)
      @grazers.remove_near(stroke, brush.reach)
    }
  }
}

fn Rock.paint_supplies(edit self, brush: Brush, stroke: Stroke) {
  for cell, at in @lattice.centers {
    distance = stroke.distance_to(at) / brush.reach
    if distance >= 1 { continue }

    // Noise roughens the edge, so that nothing on the rock is a perfect circle.
    strength = smoothstep(1, 0.45, distance * (1 + noise(at * 0.4) * 0.3))
    edit supply = @supplies[cell]
    painted = Supply { sunlight: max(supply.sunlight, strength), ore: max(supply.ore, strength) }

    // The very edge is too faint to yield a unit, and so leaves nothing.
    match brush {
      :sun => if harvest(painted).sugar > 0 { supply.sunlight = painted.sunlight }
      :vein => if harvest(painted).minerals > 0 { supply.ore = painted.ore }
      else => supply = Supply {}
    }
  }
}

fn Rock.crack(edit self, stroke: Stroke) {
  claim identical(self, Rock { ..old self, market: @market })
    and has_same_goods(@market, old @market)
  claim is_cracked_rightly(stroke, @lattice, old @market.cracks, @market.cracks)

  cut = fracture.borders_cut_by(stroke, @lattice, @market.cracks)
  for done, border in cut {
    invariant every other in 0..@lattice.borders.size {
      @market.cracks[other] == ((old @market.cracks)[other] or cut[..done].has(other))
    }

    @market.set_crack(border, true)
  }

  fracture.close_narrow_gaps(edit @market, @lattice)
}

fn Rock.mend(edit self, stroke: Stroke) {
  claim identical(self, Rock { ..old self, market: @market })
    and has_same_goods(@market, old @market)
  claim is_mended_rightly(stroke, @lattice, old @market.cracks, @market.cracks)

  for border in 0..@lattice.borders.size {
    if not @market.cracks[border] { continue }
    if is_erased(stroke, @lattice, border) { @market.set_crack(border, false) }
  }

  fracture.close_narrow_gaps(edit @market, @lattice)
}

// The eraser mends just the cracks within its reach, except any that would make too narrow a gap.
spec fn is_mended_rightly(
  stroke: Stroke,
  honeycomb: Lattice,
  before: [Bool],
  after: [Bool],
) -> Bool {
  spared = range_list(0, before.size).map(border => is_spared(stroke, honeycomb, before, border))
  every border, was_cracked in before {
    after.get(border)
      == (was_cracked and (spared[border] or is_hemmed_in(border, honeycomb, spared)))
  }
}

spec fn is_spared(stroke: Stroke, honeycomb: Lattice, before: [Bool], border: Int) -> Bool {
  index = Size.of(border) else return false
  before.get(index) == true and not is_erased(stroke, honeycomb, index)
}

fn is_erased(stroke: Stroke, honeycomb: Lattice, border: Size) -> Bool {
  stroke.distance_to(honeycomb.bridge(border).middle()) < Brush.eraser.reach
}
