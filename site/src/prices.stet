// The words that the claims about prices are written in. They're kept apart from barter.stet, which
// they judge. None of this ever runs.
import ./barter { Stock, Swap, UpperHand, haggle, suits_both }

// `price` is what's paid for the lot in the other good.
spec data Terms { lot: Int, price: Int }

spec fn is_lot_of_sugar(sugar_seller: Stock, mineral_seller: Stock) -> Bool {
  sugar_seller.sugar + mineral_seller.sugar < sugar_seller.minerals + mineral_seller.minerals
}

spec fn terms_of(sugar_seller: Stock, mineral_seller: Stock, swap: Swap) -> Terms {
  if is_lot_of_sugar(sugar_seller, mineral_seller) {
    Terms { lot: swap.sugar, price: swap.minerals }
  } else {
    Terms { lot: swap.minerals, price: swap.sugar }
  }
}

// The bargain that splits the difference. It's worked out apart from `haggle`, so that one slip
// can't change both. Don't change it to follow the code.
spec fn even_terms(sugar_seller: Stock, mineral_seller: Stock) -> Terms? {
  if is_lot_of_sugar(sugar_seller, mineral_seller) {
    even_terms_for(
      mineral_seller.minerals, mineral_seller.sugar, sugar_seller.minerals, sugar_seller.sugar,
    )
  } else {
    even_terms_for(
      sugar_seller.sugar, sugar_seller.minerals, mineral_seller.sugar, mineral_seller.minerals,
    )
  }
}

// The payer and the owner each hold some of the plentiful good and some of the scarce one.
spec fn even_terms_for(
  payer_plenty: Int,
  payer_scarce: Int,
  owner_plenty: Int,
  owner_scarce: Int,
) -> Terms? {
  gap = payer_plenty * owner_scarce - owner_plenty * payer_scarce
  if gap <= 0 { return none }
  lot = min(gap / (2 * (payer_plenty + owner_plenty)), 50_000)
  if lot > 1
      and split_difference(payer_plenty, payer_scarce, owner_plenty, owner_scarce, lot)
        is some(terms) {
    return terms
  }

  split_difference(payer_plenty, payer_scarce, owner_plenty, owner_scarce, 1)
}

spec fn split_difference(
  payer_plenty: Int,
  payer_scarce: Int,
  owner_plenty: Int,
  owner_scarce: Int,
  lot: Int,
) -> Terms? {
  if lot <= 0 or lot >= owner_scarce or payer_scarce + lot > 50_000 { return none }
  least = lot * owner_plenty / (owner_scarce - lot) + 1
  most = min((lot * payer_plenty - 1) / (payer_scarce + lot), 50_000 - owner_plenty)
  if least > most { return none }
  Terms { lot, price: (least + most) / 2 }
}

// Whether the side with the upper hand would like one price better than another. It wants a high
// price for its own good, and a low one for the other.
spec fn prefers(
  upper_hand: UpperHand,
  sugar_seller: Stock,
  mineral_seller: Stock,
  price: Int,
  other: Int,
) -> Bool {
  match upper_hand {
    :neither => false
    :sugar_sellers => if is_lot_of_sugar(sugar_seller, mineral_seller) {
      price > other
    } else {
      price < other
    }
    :mineral_sellers => if is_lot_of_sugar(sugar_seller, mineral_seller) {
      price < other
    } else {
      price > other
    }
  }
}

spec fn would_suit(sugar_seller: Stock, mineral_seller: Stock, lot: Int, price: Int) -> Bool {
  if is_lot_of_sugar(sugar_seller, mineral_seller) {
    suits_both(sugar_seller, mineral_seller, lot, price)
  } else {
    suits_both(sugar_seller, mineral_seller, price, lot)
  }
}

// Whether they swap, and the lot, are as in the even bargain. With Neither the price is too, and
// otherwise it's the best for the upper hand of all the prices that would suit both.
pub spec fn is_right_bargain(
  sugar_seller: Stock,
  mineral_seller: Stock,
  upper_hand: UpperHand,
  made: Swap?,
) -> Bool {
  even = even_terms(sugar_seller, mineral_seller) else return made is none
  swap = made else return false
  terms = terms_of(sugar_seller, mineral_seller, swap)
  terms.lot == even.lot
    and (upper_hand != :neither or terms.price == even.price)
    and every price: Int {
      if would_suit(sugar_seller, mineral_seller, terms.lot, price) {
        not prefers(upper_hand, sugar_seller, mineral_seller, price, terms.price)
      }
    }
}

// For this many minerals, no other amount of sugar would suit both and be better for the upper
// hand.
pub spec fn is_best_price(
  sugar_seller: Stock,
  mineral_seller: Stock,
  upper_hand: UpperHand,
  swap: Swap,
) -> Bool {
  every sugar: Int {
    if suits_both(sugar_seller, mineral_seller, sugar, swap.minerals) {
      (upper_hand != :sugar_sellers or swap.sugar <= sugar)
        and (upper_hand != :mineral_sellers or swap.sugar >= sugar)
    }
  }
}

// For the same two holdings, the side with the upper hand never gives more or gets less than it
// would with Neither.
pub proof fn upper_hand_never_loses(sugar_seller: Stock, mineral_seller: Stock) {
  claim if haggle(sugar_seller, mineral_seller, :neither) is some(even) {
    haggle(sugar_seller, mineral_seller, :sugar_sellers) is some(hard)
      and hard.sugar <= even.sugar
      and hard.minerals >= even.minerals
  }

  claim if haggle(sugar_seller, mineral_seller, :neither) is some(even) {
    haggle(sugar_seller, mineral_seller, :mineral_sellers) is some(hard)
      and hard.minerals <= even.minerals
      and hard.sugar >= even.sugar
  }
}
