import ./barter { Good }
import ./helpers/deeds { Deed, busy_rock, carry_out }
import ./helpers/rocks { line, sun_and_vein }
import ./lattice
import ./market { Deal }
import ./scenes { Scene }

// A river has formed from the sun on the left to the vein on the right.
fn one_river() -> World {
  var world = World(sun_and_vein())
  world.play(1500)
  world
}

// Which way each parcel of a good is heading in midstream. A positive number is to the right.
fn headings(world: World, good: Good) -> List<F32> {
  world.parcels.all.filter_map(parcel => {
    (at, heading) = parcel.course(world.traffic)
    if parcel.good == good and 38 < at.x < 52 { some(heading.x) } else { none }
  })
}

test "sugar travels toward the vein, and minerals toward the sun" {
  world = one_river()
  (sugar, minerals) = (headings(world, :sugar), headings(world, :minerals))
  expect sugar.size > 10 and sugar.count(x => x > 0) * 10 > sugar.size * 9
  expect minerals.size > 10 and minerals.count(x => x < 0) * 10 > minerals.size * 9
}

test "a new crack cuts the river at once, and no parcel passes over it" {
  var world = one_river()
  world.paint(:crack, line(45, -1, 45, 56))
  for border, is_cracked in world.rock.market.cracks {
    expect not is_cracked or world.traffic.flows[border] == 0
  }

  // The parcels that had crossed just before the crack have this long to move on.
  world.play(13)
  for _ in 0..60 {
    world.play(1)
    for parcel in world.parcels.all {
      way_back =
        world.rock.lattice.ways[parcel.here].first_where(way => way.neighbor == parcel.behind)
      expect way_back is some(way) and not world.rock.market.cracks[way.border]
    }
  }
}

// Whether a cell would be better off after getting these amounts, of which one is negative.
fn gains(had: barter.Stock, sugar: Int, minerals: Int) -> Bool {
  (had.sugar + sugar) * (had.minerals + minerals) > had.sugar * had.minerals
}

// Whether one unit more or less in the price would leave the weaker side with no gain.
fn is_hard_bargain(deal: Deal, upper_hand: UpperHand) -> Bool {
  (sugar_seller, mineral_seller, sugar, minerals) =
    (deal.sugar_seller_had, deal.mineral_seller_had, Int(deal.swap.sugar), Int(deal.swap.minerals))
  is_lot_of_sugar =
    sugar_seller.sugar + mineral_seller.sugar < sugar_seller.minerals + mineral_seller.minerals
  match (upper_hand, is_lot_of_sugar) {
    (:sugar_sellers, false) => not gains(mineral_seller, sugar - 1, -minerals)
    (:sugar_sellers, true) => not gains(mineral_seller, sugar, -minerals - 1)
    (:mineral_sellers, false) => not gains(sugar_seller, -sugar - 1, minerals)
    (:mineral_sellers, true) => not gains(sugar_seller, -sugar, minerals - 1)
    (:neither, _) => false
  }
}

test "the upper hand sets every price on the rock from the next round, and outlasts starting over" {
  set_time_limit(120s)
  chosen = each(UpperHand.sugar_sellers, UpperHand.mineral_sellers)
  var world = one_river()
  expect not world.rock.deals.all(deal => is_hard_bargain(deal, chosen))

  world.set_upper_hand(chosen)
  world.play(1)
  expect world.rock.deals.size > 100 and world.rock.deals.all(deal => is_hard_bargain(deal, chosen))

  world.start_over(Scene.hillside.rock())
  world.play(300)
  expect world.upper_hand == chosen and world.study.marks.is_empty()
  expect world.rock.deals.size > 100 and world.rock.deals.all(deal => is_hard_bargain(deal, chosen))
}

test "whatever the viewer does, only living cells on the boulder hold goods" (deeds: [Deed; 11]) {
  set_time_limit(240s)
  var world = World(busy_rock())
  for deed in deeds {
    carry_out(deed, edit world)
    world.play(20)
    for cell, stock in world.rock.market.stocks {
      is_alive = world.rock.lichen.is_alive(cell)
      expect (is_alive and lattice.is_on_boulder(cell))
        or (not is_alive and stock == barter.nothing)
    }
  }
}
