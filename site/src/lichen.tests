import ./barter { nothing }
import ./lattice { Border }

// Cell 0 is alive, and its only neighbor is cell 1, which is bare.
const ways_of_first = [Way { border: 0, neighbor: 1 }]

fn one_sprout() -> (Lichen, Market) {
  var lichen = Lichen(1), market = Market([Border { first: 0, second: 1 }])
  lichen.sprout(edit market, 0)
  (lichen, market)
}

test "a cell harvests sugar from light and minerals from ore, and then eats some of both" {
  var (lichen, market) = one_sprout()
  lichen.take_turn(edit market, 0, [], Supply { sunlight: 1, ore: 0.25 })
  expect market.stocks[0] == Stock { sugar: 300 + 360 - 9, minerals: 300 + 130 - 6 }
}

test "a cell dies without both goods, however much it has of one" {
  var (lichen, market) = one_sprout()
  supply = each(Supply { sunlight: 1 }, Supply { ore: 1 }, Supply {})
  for _ in 0..turns_on_lunch { lichen.take_turn(edit market, 0, [], supply) }

  expect lichen.is_alive(0)
  lichen.take_turn(edit market, 0, [], supply)
  expect not lichen.is_alive(0) and market.stocks[0] == nothing
}

test "a cell spreads only if it's trading, and never across a crack" {
  var (lichen, market) = one_sprout()
  (is_trading, is_cracked) = (each(false, true), each(false, true))
  market.set_crack(0, is_cracked)
  for _ in 0..20 {
    lichen.is_trading[0] = is_trading
    lichen.take_turn(edit market, 0, ways_of_first, Supply {})
  }

  expect lichen.is_alive(1) == (is_trading and not is_cracked)
}

test "spores take in sunlight or on ore, and not on plain rock" {
  supply = each(Supply { sunlight: 1 }, Supply { ore: 1 }, Supply {})
  var lichen = Lichen(1), market = Market([])
  for cell in 0..1000 { lichen.take_turn(edit market, cell, [], supply) }

  expect lichen.patches.has(:living(0)) == (supply != Supply {})
}

test "the lichen doesn't return to rock where it has died, until that's damp again" {
  var (lichen, market) = one_sprout()
  lichen.wither(edit market, 1)
  is_damp = each(false, true)
  if is_damp { lichen.dampen(1) }
  for _ in 0..20 {
    lichen.is_trading[0] = true
    lichen.take_turn(edit market, 0, ways_of_first, Supply {})
  }

  expect lichen.is_alive(1) == is_damp
}

test "a swap marks both of its cells as trading, but only until their next turn" {
  var lichen = Lichen(1), market = Market([Border { first: 0, second: 1 }])
  for cell in 0..3 { lichen.sprout(edit market, cell) }

  market.gather(0, Stock { sugar: 900, minerals: 0 })
  lichen.notice(market.trade(:neither))
  expect lichen.is_trading[..3] == [true, true, false]

  lichen.take_turn(edit market, 0, [], Supply {})
  expect lichen.is_trading[..3] == [false, true, false]
}
