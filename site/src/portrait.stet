// What the page says about the one cell that's under the lens.
import ./barter { Stock, Swap }
import ./fates { crop_of, starves }
import ./lattice { CellId }
import ./lichen { Supply, harvest }
import ./market { Deal }
import ./promises { goods_of }
import ./rock { Rock }
import ./routes

// How a cell makes its living.
pub table Livelihood | title: Str          | story: Str {
  bare               | "Bare rock"         | "Nothing lives here at the moment."
  sunlit             | "A cell in the sun" | "Its alga makes sugar."
  on_vein            | "A cell on a vein"  | "Its fungus gathers minerals."
  blessed            | "A lucky cell"      | "It has both sunlight and a vein."
  newcomer           | "A newcomer"        | "It came with a packed lunch, and it's too soon to tell whether it can live by trade."
  middleman          | "A middleman"       | "It lives by passing goods along."
  castaway           | "A castaway"        | "It's cut off from the sun or the veins, and lives on leftovers and newcomers' lunches."
}

// What's in store for a cell that has run out of a good.
pub table Shortage | warning: Str {
  starving         | "It has run out, and starves unless it trades now."
  awaiting_harvest | "It has run out, and is waiting for its next harvest."
}

// A swap from the cell's side, with how much it raised each party's well-being.
pub data Bargain { swap: Swap, gain: Int, neighbors_gain: Int }

// The two bargains are the largest of the latest round in each direction.
pub data Portrait {
  livelihood: Livelihood,
  stock: Stock,
  shortage: Shortage?,
  bought_sugar: Bargain? = none,
  sold_sugar: Bargain? = none,
}

pub fn Portrait.of(rock: Rock, cell: CellId) -> Portrait {
  claim result.stock == rock.market.stocks[cell]

  // The card never says that a cell starves if its own next harvest would feed it, whatever the
  // weather is by then.
  claim every later: Rock {
    if result.shortage == :starving and identical(later.supplies, rock.supplies) {
      starves(goods_of(result.stock), crop_of(later, cell))
    }
  }

  // It does say so if even a harvest in clear weather wouldn't.
  claim if starves(goods_of(result.stock), harvest(rock.supplies[cell])) {
    result.shortage == :starving
  }

  // Each line tells of the cell's largest swap in that direction, or is blank if it made none.
  claim match result.bought_sugar {
    none => every deal in rock.deals { deal.mineral_seller != cell }
    some(bargain) => (any deal in rock.deals {
      deal.mineral_seller == cell and tells_of_purchase(bargain, deal)
    })
      and every deal in rock.deals {
        deal.mineral_seller != cell or deal.swap.sugar <= bargain.swap.sugar
      }
  }

  claim match result.sold_sugar {
    none => every deal in rock.deals { deal.sugar_seller != cell }
    some(bargain) => (any deal in rock.deals {
      deal.sugar_seller == cell and tells_of_sale(bargain, deal)
    })
      and every deal in rock.deals {
        deal.sugar_seller != cell or deal.swap.sugar <= bargain.swap.sugar
      }
  }

  // The card puts a plus sign before each gain.
  claim if result.bought_sugar is some(bargain) { bargain.gain > 0 and bargain.neighbors_gain > 0 }
  claim if result.sold_sugar is some(bargain) { bargain.gain > 0 and bargain.neighbors_gain > 0 }

  sale = rock.deals.filter(deal => deal.sugar_seller == cell).max_by(deal => deal.swap.sugar)
  purchase = rock.deals.filter(deal => deal.mineral_seller == cell).max_by(deal => deal.swap.sugar)
  Portrait {
    livelihood: livelihood_of(rock, cell),
    stock: rock.market.stocks[cell],
    shortage: shortage_of(rock.market.stocks[cell], rock.supplies[cell]),
    bought_sugar: purchase.map(deal => Bargain {
      swap: deal.swap,
      gain: mineral_sellers_gain(deal),
      neighbors_gain: sugar_sellers_gain(deal),
    }),
    sold_sugar: sale.map(deal => Bargain {
      swap: deal.swap,
      gain: sugar_sellers_gain(deal),
      neighbors_gain: mineral_sellers_gain(deal),
    }),
  }
}

spec fn tells_of_purchase(bargain: Bargain, deal: Deal) -> Bool {
  bargain.swap == deal.swap
    and bargain.gain == gain_by(deal.mineral_seller_had, deal.swap.sugar, -deal.swap.minerals)
    and bargain.neighbors_gain
      == gain_by(deal.sugar_seller_had, -deal.swap.sugar, deal.swap.minerals)
}

spec fn tells_of_sale(bargain: Bargain, deal: Deal) -> Bool {
  tells_of_purchase(
    Bargain { ..bargain, gain: bargain.neighbors_gain, neighbors_gain: bargain.gain },
    deal,
  )
}

spec fn gain_by(had: Stock, sugar: Int, minerals: Int) -> Int {
  (had.sugar + sugar) * (had.minerals + minerals) - had.sugar * had.minerals
}

fn sugar_sellers_gain(deal: Deal) -> Int {
  deal.sugar_seller_has().well_being() - deal.sugar_seller_had.well_being()
}

fn mineral_sellers_gain(deal: Deal) -> Int {
  deal.mineral_seller_has().well_being() - deal.mineral_seller_had.well_being()
}

fn livelihood_of(rock: Rock, cell: CellId) -> Livelihood {
  if not rock.lichen.is_alive(cell) { return :bare }
  Supply { sunlight, ore } = rock.supplies[cell]
  match (sunlight > 0, ore > 0) {
    (true, true) => :blessed
    (true, false) => :sunlit
    (false, true) => :on_vein
    (false, false) if not routes.lives_off_neighbors(rock, cell) => :newcomer
    (false, false) => if routes.middlemen(rock)[cell] { :middleman } else { :castaway }
  }
}

fn shortage_of(stock: Stock, supply: Supply) -> Shortage? {
  if (stock.sugar == 0 and supply.sunlight == 0) or (stock.minerals == 0 and supply.ore == 0) {
    return :starving
  }

  if stock.well_being() == 0 { :awaiting_harvest } else { none }
}

expect shortage_of(Stock { sugar: 1, minerals: 1 }, Supply {}) is none

expect shortage_of(Stock { sugar: 9, minerals: 0 }, Supply { sunlight: 1 })?.warning
  == "It has run out, and starves unless it trades now."

expect shortage_of(Stock { sugar: 9, minerals: 0 }, Supply { ore: 1 })?.warning
  == "It has run out, and is waiting for its next harvest."

// A cell's own exchange rate, in words. One that has a shortage has no rate.
pub fn valuation(stock: Stock) -> Text {
  (sugar, minerals) = (F64(stock.sugar), F64(stock.minerals))
  if sugar >= minerals {
    "To it, 1 mineral is worth {(sugar / minerals).to_fixed(1)} sugar."
  } else {
    "To it, 1 sugar is worth {(minerals / sugar).to_fixed(1)} minerals."
  }
}

expect valuation(Stock { sugar: 500, minerals: 200 }) == "To it, 1 mineral is worth 2.5 sugar."
expect valuation(Stock { sugar: 10, minerals: 120 }) == "To it, 1 sugar is worth 12.0 minerals."
