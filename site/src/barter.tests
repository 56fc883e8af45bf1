fn stock(sugar: Units, minerals: Units) -> Stock { Stock { sugar, minerals } }

test "opposite cells meet in the middle" {
  // For 40 minerals, the seller would take 9 sugar and the buyer would pay 71.
  expect haggle(stock(90, 10), stock(10, 90)) == Swap { sugar: 40, minerals: 40 }
}

test "the scarcer good fetches more of the other" {
  expect haggle(stock(900, 10), stock(300, 30)) == Swap { sugar: 300, minerals: 10 }
  expect haggle(stock(30, 300), stock(10, 900)) == Swap { sugar: 10, minerals: 300 }
}

test "cells that value the goods alike don't swap, however unequal they are" {
  expect haggle(stock(4000, 2000), stock(40, 20)) is none
  expect haggle(stock(40, 20), stock(4000, 2000)) is none
}

test "a swap that would only leave a cell as well off isn't made" {
  expect haggle(stock(2, 1), stock(1, 2)) is none
  expect haggle(stock(3, 1), stock(1, 3)) == Swap { sugar: 1, minerals: 1 }
}

test "a cell with nothing is neither robbed nor given charity" {
  expect haggle(nothing, stock(5, 500)) is none
  expect haggle(stock(500, 5), nothing) is none
}

test "a cell with just one good can still trade for the other" {
  expect haggle(stock(10, 0), stock(0, 10)) == Swap { sugar: 5, minerals: 5 }
}

test "a full cell takes no more" {
  expect haggle(stock(capacity, 10), stock(capacity, capacity)) is none
}

test "a lot's price is the middle one of all that suit both" (a: u8, b: u8, c: u8, d: u8) {
  (buyer, seller) = (stock(a, b), stock(c, d))
  for lot in 1..20 {
    var prices = List<Int>()
    for sugar in 1..=buyer.sugar {
      buyer_gains = (buyer.sugar - sugar) * (buyer.minerals + lot) > buyer.welfare()
      seller_gains = (seller.sugar + sugar) * (seller.minerals - lot) > seller.welfare()
      if buyer_gains and seller_gains { prices.push(sugar) }
    }

    expect price_lot(buyer, seller, lot)?.sugar == prices.get((prices.size - 1) / 2)
  }
}
