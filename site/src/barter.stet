// How two cells strike a bargain. Everything here is in whole units.
import ./prices { is_best_price, is_right_bargain }

// A cell has room for this many units of each good.
pub const capacity = 50_000

pub type Units = Int where 0 <= it <= capacity

// What one cell holds.
pub data Stock { sugar: Units, minerals: Units }

pub const nothing = Stock { sugar: 0, minerals: 0 }

// How well off a cell is by its own needs. It's the product of the two goods, so neither is any use
// alone, and one more unit is worth most in whichever good the cell lacks.
pub fn Stock.welfare(self) -> Int { @sugar * @minerals }

// The buyer hands over `sugar`, and the seller hands over `minerals`.
pub data Swap { sugar: Units, minerals: Units }

// Which side sets the price. A swap's buyer is its sugar seller, since it hands over sugar.
pub table UpperHand | label: Str {
  neither           | "Neither"
  sugar_sellers     | "Sugar sellers"
  mineral_sellers   | "Mineral sellers"
}

// Whether both cells can pay, have room for what they get, and end up strictly better off. It's
// written apart from the code below, which it judges.
pub spec fn suits_both(buyer: Stock, seller: Stock, sugar: Int, minerals: Int) -> Bool {
  0 < sugar < buyer.sugar
    and 0 < minerals < seller.minerals
    and buyer.minerals + minerals <= capacity
    and seller.sugar + sugar <= capacity
    and (buyer.sugar - sugar) * (buyer.minerals + minerals) > buyer.sugar * buyer.minerals
    and (seller.sugar + sugar) * (seller.minerals - minerals) > seller.sugar * seller.minerals
}

// Whether `cell` would pay more sugar for a mineral than `other` would.
pub fn is_keener(cell: Stock, other: Stock) -> Bool {
  cell.sugar * other.minerals > other.sugar * cell.minerals
}

// The swap that two cells agree on, if they find one.
pub fn haggle(buyer: Stock, seller: Stock, upper_hand: UpperHand = :neither) -> Swap? {
  claim if result is some(swap) { suits_both(buyer, seller, swap.sugar, swap.minerals) }
  claim is_right_bargain(buyer, seller, upper_hand, result)

  // Cells aren't stubborn: if even one unit for one would suit both, they make a swap.
  claim if suits_both(buyer, seller, 1, 1) { result is not none }

  // They bargain over a lot of the scarcer good, so that its price can be set finely in the other.
  if buyer.sugar + seller.sugar >= buyer.minerals + seller.minerals {
    return buy_minerals(buyer, seller, upper_hand)
  }

  mirrored = try buy_minerals(seller.mirrored(), buyer.mirrored(), upper_hand.mirrored())
  Swap { sugar: mirrored.minerals, minerals: mirrored.sugar }
}

// The two goods play the same part, so buying sugar is buying minerals with the names changed.
fn Stock.mirrored(self) -> Stock { Stock { sugar: @minerals, minerals: @sugar } }

fn UpperHand.mirrored(self) -> UpperHand {
  match self {
    :neither => :neither
    :sugar_sellers => :mineral_sellers
    :mineral_sellers => :sugar_sellers
  }
}

fn buy_minerals(buyer: Stock, seller: Stock, upper_hand: UpperHand) -> Swap? {
  claim if result is some(swap) { suits_both(buyer, seller, swap.sugar, swap.minerals) }
  claim if result is some(swap) { is_best_price(buyer, seller, upper_hand, swap) }
  claim if suits_both(buyer, seller, 1, 1) { result is not none }

  if not is_keener(buyer, seller) { return none }

  // A lot of this size would leave the two valuing the goods about alike.
  gap = buyer.sugar * seller.minerals - seller.sugar * buyer.minerals
  lot = min(gap / (2 * (buyer.sugar + seller.sugar)), capacity)
  if lot > 1 and price_lot(buyer, seller, lot, upper_hand) is some(swap) { return swap }
  price_lot(buyer, seller, 1, upper_hand)
}

// Picks a price for a lot of minerals, from the least sugar that the seller would take to the most
// that the buyer would pay. Neither would agree to a price at which it only broke even.
fn price_lot(buyer: Stock, seller: Stock, lot: Units, upper_hand: UpperHand) -> Swap? {
  claim if result is some(swap) {
    swap.minerals == lot and suits_both(buyer, seller, swap.sugar, lot)
  }

  claim if result is some(swap) { is_best_price(buyer, seller, upper_hand, swap) }

  claim if result is none {
    every sugar: Units { not suits_both(buyer, seller, sugar, lot) }
  }

  if lot == 0 or lot >= seller.minerals or lot > capacity - buyer.minerals { return none }
  least = lot * seller.sugar / (seller.minerals - lot) + 1
  most = min((lot * buyer.sugar - 1) / (buyer.minerals + lot), capacity - seller.sugar)
  if least > most { return none }
  price = match upper_hand {
    :neither => (least + most) / 2
    :sugar_sellers => least
    :mineral_sellers => most
  }

  Swap { sugar: price, minerals: lot }
}
