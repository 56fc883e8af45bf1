// A count of the whole rock, for the page to show.
import ./market { Totals }
import ./rates { band_at, band_count, level }
import ./rock { Rock }
import ./routes { is_cut_off }

// `cells_in_band` counts the living cells at each exchange rate. `middlemen` are those that live by
// trade alone.
pub data Census {
  round: Size = 0,
  swaps: Size = 0,
  cells_in_band: List<Int> = List.filled(band_count, 0),
  middlemen: Int = 0,
  gathered: Totals = Totals {},
  used: Totals = Totals {},
  held: Totals = Totals {},
}

pub fn Census.of(rock: Rock) -> Census {
  // Nobody lives by trade alone while cracks keep all the sun apart from all the veins. That
  // includes a rock that has only one of the two.
  claim every sunny_side: Set<Int> {
    if is_cut_off(:minerals, sunny_side, true, rock)
        and is_cut_off(:sugar, sunny_side, false, rock) {
      result.middlemen == 0
    }
  }

  // The books show the market's own figures, and that trade has made nothing.
  claim result.gathered == rock.market.gathered and result.used == rock.market.used
  claim result.held.sugar == result.gathered.sugar - result.used.sugar
  claim result.held.minerals == result.gathered.minerals - result.used.minerals

  var census = Census {
    round: rock.round,
    swaps: rock.deals.size,
    middlemen: routes.middlemen(rock).count(is_middleman => is_middleman),
    gathered: rock.market.gathered,
    used: rock.market.used,
    held: rock.market.held(),
  }

  for cell, stock in rock.market.stocks {
    if not rock.lichen.is_alive(cell) { continue }
    census.cells_in_band[band_at(level(stock))] += 1
  }

  census
}

pub fn Census.cells_alive(self) -> Int { @cells_in_band.sum() }

// What the cells hold that gathering and using don't explain. It's proved to be nothing, and is
// worked out anyway so that a class can check.
pub fn Census.unexplained(self) -> Totals {
  Totals {
    sugar: @held.sugar - (@gathered.sugar - @used.sugar),
    minerals: @held.minerals - (@gathered.minerals - @used.minerals),
  }
}
