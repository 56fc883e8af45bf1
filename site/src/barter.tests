import ./helpers/rocks { stock }

test "opposite cells meet in the middle" {
  // For 40 minerals, one would take 9 sugar and the other would pay 71.
  expect haggle(stock(90, 10), stock(10, 90), :neither) == Swap { sugar: 40, minerals: 40 }
}

test "the scarcer good fetches more of the other" {
  expect haggle(stock(900, 10), stock(300, 30), :neither) == Swap { sugar: 300, minerals: 10 }
  expect haggle(stock(30, 300), stock(10, 900), :neither) == Swap { sugar: 10, minerals: 300 }
}

test "cells that value the goods alike don't swap, however unequal they are" {
  expect haggle(stock(4000, 2000), stock(40, 20), :neither) is none
  expect haggle(stock(40, 20), stock(4000, 2000), :neither) is none
}

test "a swap that would only leave a cell as well off isn't made" {
  expect haggle(stock(2, 1), stock(1, 2), :neither) is none
  expect haggle(stock(3, 1), stock(1, 3), :neither) == Swap { sugar: 1, minerals: 1 }
}

test "a cell with nothing is neither robbed nor given charity" {
  expect haggle(nothing, stock(5, 500), :neither) is none
  expect haggle(stock(500, 5), nothing, :neither) is none
}

test "a cell with just one good can still trade for the other" {
  expect haggle(stock(10, 0), stock(0, 10), :neither) == Swap { sugar: 5, minerals: 5 }
}

test "a full cell takes no more" {
  expect haggle(stock(capacity, 10), stock(capacity, capacity), :neither) is none
}

test "a lot's price is the middle one of all that suit both, or the best for the upper hand" (
  a: u8,
  b: u8,
  c: u8,
  d: u8,
) {
  (sugar_seller, mineral_seller) = (stock(a, b), stock(c, d))
  for lot in 1..20 {
    var prices = List<Int>()
    for sugar in 1..=sugar_seller.sugar {
      sugar_seller_gains =
        (sugar_seller.sugar - sugar) * (sugar_seller.minerals + lot) > sugar_seller.well_being()
      mineral_seller_gains = (mineral_seller.sugar + sugar) * (mineral_seller.minerals - lot)
        > mineral_seller.well_being()
      if sugar_seller_gains and mineral_seller_gains { prices.push(sugar) }
    }

    expect price_lot(sugar_seller, mineral_seller, lot, :neither)?.sugar
      == prices.get((prices.size - 1) / 2)
    expect price_lot(sugar_seller, mineral_seller, lot, :sugar_sellers)?.sugar == prices.first()
    expect price_lot(sugar_seller, mineral_seller, lot, :mineral_sellers)?.sugar == prices.last()
  }
}

// The sugar and minerals that change hands with Neither, Sugar sellers and Mineral sellers.
fn swaps(sugar_seller: Stock, mineral_seller: Stock) -> List<(Int, Int)> {
  UpperHand.all.filter_map(upper_hand => {
    swap = try haggle(sugar_seller, mineral_seller, upper_hand)
    (Int(swap.sugar), Int(swap.minerals))
  })
}

test "the side with the upper hand pushes the price to the other's break-even" {
  expect swaps(stock(900, 110), stock(130, 700)) == [(377, 298), (97, 298), (657, 298)]
}

test "where sugar is the scarcer good, it's the minerals that are paid for it that change" {
  expect swaps(stock(410, 130), stock(70, 950)) == [(176, 388), (176, 679), (176, 98)]
}

test "where the goods are equally plentiful, the lot is of minerals" {
  expect swaps(stock(70, 20), stock(30, 80)) == [(26, 25), (14, 25), (38, 25)]
}

test "the upper hand changes nothing if only one price suits both" {
  expect swaps(stock(31, 7), stock(20, 9)) == [(3, 1), (3, 1), (3, 1)]
}

test "a cell with the upper hand isn't paid more than it has room for" {
  expect swaps(stock(40_000, 1000), stock(47_600, 1500)) == [(2365, 70), (2331, 70), (2400, 70)]
  expect swaps(stock(1500, 47_600), stock(1000, 40_000)) == [(70, 2365), (70, 2400), (70, 2331)]
}

test "the upper hand doesn't force a swap" {
  expect swaps(stock(501, 300), stock(500, 300)).is_empty()
  expect swaps(stock(2, 1), stock(1, 2)).is_empty()
}

test "the weaker side still gains where its break-even is a whole number" {
  // The break-evens are 8 and 72.
  expect swaps(stock(90, 10), stock(10, 90)) == [(40, 40), (9, 40), (71, 40)]

  // A cell with just one good would break even by getting nothing, or by paying all that it has.
  expect swaps(stock(10, 0), stock(0, 10)) == [(5, 5), (1, 5), (9, 5)]
}
