// How two cells strike a bargain. Everything here is in whole units.
import ./prices { is_best_price, is_right_bargain }

pub type Good = sugar | minerals

// A cell has room for this many units of each good.
pub const capacity = 50_000

pub type Units = Int where 0 <= it <= capacity

// What one cell holds.
pub data Stock { sugar: Units, minerals: Units }

pub const nothing = Stock { sugar: 0, minerals: 0 }

// How well off a cell is by its own needs. It's the product of the two goods, so neither is any use
// alone, and one more unit is worth most in whichever good the cell lacks.
pub fn Stock.well_being(self) -> Int { @sugar * @minerals }

// What two cells hand over. The one that gives the sugar is the swap's sugar seller, and the other
// is its mineral seller.
pub data Swap { sugar: Units, minerals: Units }

// Which side sets the price.
pub table UpperHand | label: Str {
  neither           | "Neither"
  sugar_sellers     | "Sugar sellers"
  mineral_sellers   | "Mineral sellers"
}

// Whether both cells can pay, have room for what they get, and end up strictly better off. It's
// written apart from the code below, which it judges.
pub spec fn suits_both(
  sugar_seller: Stock,
  mineral_seller: Stock,
  sugar: Int,
  minerals: Int,
) -> Bool {
  0 < sugar < sugar_seller.sugar
    and 0 < minerals < mineral_seller.minerals
    and sugar_seller.minerals + minerals <= capacity
    and mineral_seller.sugar + sugar <= capacity
    and (sugar_seller.sugar - sugar) * (sugar_seller.minerals + minerals)
      > sugar_seller.sugar * sugar_seller.minerals
    and (mineral_seller.sugar + sugar) * (mineral_seller.minerals - minerals)
      > mineral_seller.sugar * mineral_seller.minerals
}

// Whether `cell` would pay more sugar for a mineral than `other` would.
pub fn is_keener(cell: Stock, other: Stock) -> Bool {
  cell.sugar * other.minerals > other.sugar * cell.minerals
}

// The swap that two cells agree on, if they find one.
pub fn haggle(sugar_seller: Stock, mineral_seller: Stock, upper_hand: UpperHand) -> Swap? {
  claim if result is some(swap) {
    suits_both(sugar_seller, mineral_seller, swap.sugar, swap.minerals)
  }

  claim is_right_bargain(sugar_seller, mineral_seller, upper_hand, result)

  // Cells aren't stubborn: if even one unit for one would suit both, they make a swap.
  claim if suits_both(sugar_seller, mineral_seller, 1, 1) { result is not none }

  // They bargain over a lot of the scarcer good, so that its price can be set finely in the other.
  if sugar_seller.sugar + mineral_seller.sugar >= sugar_seller.minerals + mineral_seller.minerals {
    return haggle_for_minerals(sugar_seller, mineral_seller, upper_hand)
  }

  mirrored = try haggle_for_minerals(
    mineral_seller.mirrored(),
    sugar_seller.mirrored(),
    upper_hand.mirrored(),
  )
  Swap { sugar: mirrored.minerals, minerals: mirrored.sugar }
}

// The two goods play the same part, so a lot of sugar is a lot of minerals with the names changed.
fn Stock.mirrored(self) -> Stock { Stock { sugar: @minerals, minerals: @sugar } }

fn UpperHand.mirrored(self) -> UpperHand {
  match self {
    :neither => :neither
    :sugar_sellers => :mineral_sellers
    :mineral_sellers => :sugar_sellers
  }
}

fn haggle_for_minerals(sugar_seller: Stock, mineral_seller: Stock, upper_hand: UpperHand) -> Swap? {
  claim if result is some(swap) {
    suits_both(sugar_seller, mineral_seller, swap.sugar, swap.minerals)
  }

  claim if result is some(swap) {
    is_best_price(sugar_seller, mineral_seller, upper_hand, swap)
  }

  claim if suits_both(sugar_seller, mineral_seller, 1, 1) { result is not none }

  if not is_keener(sugar_seller, mineral_seller) { return none }

  // A lot of this size would leave the two valuing the goods about alike.
  gap = sugar_seller.sugar * mineral_seller.minerals - mineral_seller.sugar * sugar_seller.minerals
  lot = min(gap / (2 * (sugar_seller.sugar + mineral_seller.sugar)), capacity)
  if lot > 1 and price_lot(sugar_seller, mineral_seller, lot, upper_hand) is some(swap) {
    return swap
  }

  price_lot(sugar_seller, mineral_seller, 1, upper_hand)
}

// Picks a price for a lot of minerals, from the least sugar that one cell would take to the most
// that the other would pay. Neither would agree to a price at which it only broke even.
fn price_lot(
  sugar_seller: Stock,
  mineral_seller: Stock,
  lot: Units,
  upper_hand: UpperHand,
) -> Swap? {
  claim if result is some(swap) {
    swap.minerals == lot and suits_both(sugar_seller, mineral_seller, swap.sugar, lot)
  }

  claim if result is some(swap) {
    is_best_price(sugar_seller, mineral_seller, upper_hand, swap)
  }

  claim if result is none {
    every sugar: Units { not suits_both(sugar_seller, mineral_seller, sugar, lot) }
  }

  if lot == 0 or lot >= mineral_seller.minerals or lot > capacity - sugar_seller.minerals {
    return none
  }

  least = lot * mineral_seller.sugar / (mineral_seller.minerals - lot) + 1
  most = min(
    (lot * sugar_seller.sugar - 1) / (sugar_seller.minerals + lot),
    capacity - mineral_seller.sugar,
  )
  if least > most { return none }
  price = match upper_hand {
    :neither => (least + most) / 2
    :sugar_sellers => least
    :mineral_sellers => most
  }

  Swap { sugar: price, minerals: lot }
}
