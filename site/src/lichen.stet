// How cells live and die. Each harvests what its patch of rock offers, eats some of both goods, and
// dies when it runs out of either.
import ./balance { is_booked }
import ./barter { Stock, Units, capacity, nothing }
import ./dice { Dice }
import ./fates { fed, lunch, only_living_hold, starves }
import ./lattice { CellId, Way, cell_count }
import ./market { Deal, Market }
import ./promises { goods_of }
import ./weather { daylight }

// Each cell has a turn once in this many rounds of trade.
pub const rounds_per_turn = 8

// What a turn yields in full sun, or on the richest vein.
const full_harvest_of_sugar: F32 = 360
const full_harvest_of_minerals: F32 = 520

// A new cell has just this much to live on, until trade reaches it.
pub const packed_lunch = Stock { sugar: 300, minerals: 300 }

// A packed lunch lasts a cell this long.
pub const turns_on_lunch = 160

const spore_chance: F32 = 0.02
const spread_chance: F32 = 0.6

// The lichen can only spread to bare rock that's damp.
pub type Patch = dry | damp | living(age_in_turns: Size)

// The light and the ore that reach a cell, each from 0 to 1.
pub data Supply { sunlight: F32 = 0, ore: F32 = 0 }

// A shower's cloud dims the sun.
pub fn Supply.under(self, rain: F32) -> Supply {
  Supply { ..self, sunlight: @sunlight * daylight(rain) }
}

// `is_trading` says which cells have made a swap since their last turn.
pub type Lichen { pub readonly patches: List<Patch>, is_trading: List<Bool>, dice: Dice }
  claim @patches.size == cell_count and @is_trading.size == cell_count

pub fn Lichen.new(seed: u32) -> Lichen {
  Lichen {
    patches: List.filled(cell_count, Patch.damp),
    is_trading: List.filled(cell_count, false),
    dice: Dice(seed),
  }
}

pub fn Lichen.is_alive(self, cell: CellId) -> Bool { @patches[cell] is :living(_) }

pub fn Lichen.dampen(edit self, cell: CellId) {
  if @patches[cell] is :dry { @patches[cell] = :damp }
}

pub fn Lichen.notice(edit self, deals: [Deal]) {
  for deal in deals {
    @is_trading[deal.sugar_seller] = true
    @is_trading[deal.mineral_seller] = true
  }
}

pub fn Lichen.take_turn(edit self, edit market: Market, cell: CellId, ways: [Way], supply: Supply) {
  proved require only_living_hold(@patches, market.stocks)
  spec had = goods_of(old market.stocks[cell])
  claim only_living_hold(@patches, market.stocks)
  claim market.borders == old market.borders and market.cracks == old market.cracks
  claim is_booked(old market, market)

  // A living cell harvests and eats, or else starves. A bare one may sprout.
  claim if old @is_alive(cell) {
    if starves(had, harvest(supply)) {
      @patches[cell] is :dry
    } else {
      @is_alive(cell) and goods_of(market.stocks[cell]) == fed(had, harvest(supply))
    }
  } else {
    not @is_alive(cell)
      or (goods_of(market.stocks[cell]) == lunch() and supply.sunlight + supply.ore > 0)
  }

  // No other cell is touched, unless it's damp rock.
  claim every other: CellId {
    if other != cell and (old @patches)[other] is not :damp {
      @patches[other] == (old @patches)[other]
        and market.stocks[other] == (old market.stocks)[other]
    }
  }

  // The cell may spread to a neighbor, which starts with a packed lunch, but not across a crack.
  claim every other: CellId {
    if other != cell and @is_alive(other) and not old @is_alive(other) {
      old @is_alive(cell) and goods_of(market.stocks[other]) == lunch() and any way in ways {
        way.neighbor == other and market.cracks.get(way.border) == false
      }
    }
  }

  match @patches[cell] {
    :dry | :damp => {
      // Spores are everywhere, but they only take where there's something to harvest.
      if @dice.chance(spore_chance * (supply.sunlight + supply.ore)) { @sprout(edit market, cell) }
    }
    :living(age) => {
      @patches[cell] = :living(age + 1)
      market.gather(cell, harvest(supply))
      if not market.use_up(cell, meal(market.stocks[cell])) {
        @wither(edit market, cell)
      } else if replace(edit @is_trading[cell], false) {
        @spread(edit market, ways)
      }
    }
  }
}

pub fn harvest(supply: Supply) -> Stock {
  claim if supply.sunlight == 0 { result.sugar == 0 }
  claim if supply.ore == 0 { result.minerals == 0 }

  Stock {
    sugar: (supply.sunlight * full_harvest_of_sugar).to_int_clamped(0, capacity),
    minerals: (supply.ore * full_harvest_of_minerals).to_int_clamped(0, capacity),
  }
}

// A large store costs more to keep, so only a steady trade keeps a cell rich.
fn meal(stock: Stock) -> Stock {
  Stock { sugar: upkeep(stock.sugar), minerals: upkeep(stock.minerals) }
}

fn upkeep(held: Units) -> Units { 1 + held / 80 }

// Only a cell that's trading spreads, so the lichen explores as far as news of a bargain travels.
fn Lichen.spread(edit self, edit market: Market, ways: [Way]) {
  way = @dice.pick(ways) else return
  if market.cracks[way.border] or @patches[way.neighbor] is not :damp { return }
  if @dice.chance(spread_chance) { @sprout(edit market, way.neighbor) }
}

fn Lichen.sprout(edit self, edit market: Market, cell: CellId) {
  @patches[cell] = :living(0)
  market.gather(cell, packed_lunch)
}

// A dead cell's goods go with it, so bare rock has nothing to trade.
pub fn Lichen.wither(edit self, edit market: Market, cell: CellId) {
  @patches[cell] = :dry
  @is_trading[cell] = false
  market.use_up(cell, market.stocks[cell])
}
