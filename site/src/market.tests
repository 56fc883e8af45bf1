import ./helpers/rocks { stock }

// A row of cells, each of which borders the next.
fn row_of(stocks: [Stock]) -> Market {
  var market = Market(List.filled_by(stocks.size - 1, k => Border { first: k, second: k + 1 }))
  for cell, goods in stocks { market.gather(cell, goods) }

  market
}

test "neighbors swap, whichever of them has the sugar" {
  var market = row_of(each([stock(90, 10), stock(10, 90)], [stock(10, 90), stock(90, 10)]))
  expect market.trade(:neither).map(deal => deal.swap) == [Swap { sugar: 40, minerals: 40 }]
  expect market.stocks[..2] == [stock(50, 50), stock(50, 50)]
  expect market.trade(:neither).is_empty()
}

test "the upper hand goes with the good that a cell sells, whichever side of the border it's on" {
  (upper_hand, sugar_seller, mineral_seller) = each(
    (UpperHand.neither, stock(523, 408), stock(507, 402)),
    (UpperHand.sugar_sellers, stock(803, 408), stock(227, 402)),
    (UpperHand.mineral_sellers, stock(243, 408), stock(787, 402)),
  )
  var market = row_of([stock(900, 110), stock(130, 700)])
  var turned = row_of([stock(130, 700), stock(900, 110)])
  expect market.trade(upper_hand).size == 1
  expect turned.trade(upper_hand).size == 1
  expect market.stocks[..2] == [sugar_seller, mineral_seller]
  expect turned.stocks[..2] == [mineral_seller, sugar_seller]
}

test "the stronger side takes nearly all of the gain" {
  (upper_hand, gains) =
    each((UpperHand.sugar_sellers, [228_624, 254]), (UpperHand.mineral_sellers, [144, 225_374]))
  var market = row_of([stock(900, 110), stock(130, 700)])
  _ = market.trade(upper_hand)
  expect [market.stocks[0].well_being() - 900 * 110, market.stocks[1].well_being() - 130 * 700]
    == gains
}

test "a crack stops trade until it's mended" {
  var market = row_of([stock(90, 10), stock(10, 90)])
  market.set_crack(0, true)
  expect market.trade(:neither).is_empty()
  expect market.stocks[..2] == [stock(90, 10), stock(10, 90)]

  market.set_crack(0, false)
  expect market.trade(:neither).size == 1
}

test "a cell in the middle ends up with more of both goods, by passing them along" {
  var market = row_of([stock(5000, 50), stock(100, 100), stock(50, 5000)])
  for _ in 0..50 { _ = market.trade(:neither) }

  expect market.stocks[1].sugar > 500 and market.stocks[1].minerals > 500
  expect market.stocks[0].minerals > 500 and market.stocks[2].sugar > 500
  expect market.held() == Totals { sugar: 5150, minerals: 5150 }
}

test "the books count only what fitted, and only meals that were eaten" {
  var market = row_of([stock(capacity - 5, 20), nothing])
  market.gather(0, stock(100, 1))
  expect market.use_up(0, stock(7, 3))
  expect not market.use_up(0, stock(1, 19))
  expect market.gathered == Totals { sugar: capacity, minerals: 21 }
  expect market.used == Totals { sugar: 7, minerals: 3 }
  expect market.stocks[0] == stock(capacity - 7, 18)
}

test "each cell has its own part of the books, which trade doesn't touch" {
  var market = row_of([stock(capacity - 5, 20), stock(10, 90)])
  market.gather(0, stock(100, 1))
  expect market.use_up(1, stock(7, 3))
  expect not market.use_up(1, stock(4, 1))
  expect market.trade(:neither).size == 1
  expect market.gathered_by[..3]
    == [Totals { sugar: capacity, minerals: 21 }, Totals { sugar: 10, minerals: 90 }, Totals {}]
  expect market.used_by[..3] == [Totals {}, Totals { sugar: 7, minerals: 3 }, Totals {}]
}

test "a round's receipts explain all that it changed" (
  left: Stock,
  rest: List<Stock>,
  upper_hand: UpperHand,
) {
  var market = row_of([left] + rest[..min(rest.size, 30)])
  var replayed = copy market.stocks
  for deal in market.trade(upper_hand) {
    expect (replayed[deal.sugar_seller], replayed[deal.mineral_seller])
      == (deal.sugar_seller_had, deal.mineral_seller_had)
    replayed[deal.sugar_seller] = deal.sugar_seller_has()
    replayed[deal.mineral_seller] = deal.mineral_seller_has()
  }

  expect replayed == market.stocks
}

test "every pair of neighbors has its chance in a round" {
  var market = Market(List.filled_by(40, k => Border { first: 2 * k, second: 2 * k + 1 }))
  for cell in 0..80 {
    market.gather(cell, if cell % 2 == 0 { stock(90, 10) } else { stock(10, 90) })
  }

  expect market.trade(:neither).map(deal => Int(deal.border)) == List.filled_by(40, k => Int(k))
}
