// One study plot, which watches some of the rock's cells and keeps their accounts.
import ./area { Area }
import ./balance {
  amount, has_counted, held_by, if_inside, is_balanced, part_of, surplus_in, surplus_of,
}
import ./barter { Good }
import ./history { History, rounds_per_point }
import ./lattice { cell_count, is_on_boulder }
import ./market { Deal, Totals }
import ./rock { Rock }

// style.css gives each plot the same color.
pub table Letter | label: Str | color: u32 {
  a              | "A"        | 0xf582d8
  b              | "B"        | 0xf0ede4
  c              | "C"        | 0x6ef0b4
}

// What a plot's cells hold, and all that they've gathered and used since the rock's first round.
pub data Tally { held: Totals, gathered: Totals, used: Totals }

// `opening` is the tally at the round that the accounts count from.
pub type Plot {
  pub readonly letter: Letter,
  pub readonly area: Area,
  pub readonly is_inside: List<Bool>,
  pub readonly counts_from: Size,
  pub readonly opening: Tally,
  pub readonly came_in: Totals = Totals {},
  pub readonly went_out: Totals = Totals {},
  pub readonly history: History,
}
  claim @is_inside.size == cell_count and @is_inside.has(true)

// For each cell, whether a plot with this area would have it.
pub fn cells_in(area: Area) -> List<Bool> {
  List.filled_by(cell_count, cell => is_on_boulder(cell) and area.has(lattice.center(cell)))
}

// There's no plot if the area has no cells.
pub fn Plot.lay(letter: Letter, area: Area, rock: Rock) -> Plot? {
  claim if result is some(laid) { laid.letter == letter and is_balanced(laid, rock.market) }

  is_inside = cells_in(area)
  if not is_inside.has(true) { return none }
  fresh(letter, area, is_inside, rock)
}

// The same cells of a new rock, with nothing counted yet.
pub fn Plot.moved_to(self, rock: Rock) -> Plot {
  claim result.letter == @letter and result.is_inside == @is_inside
  claim is_balanced(result, rock.market)

  fresh(@letter, @area, @is_inside, rock)
}

fn fresh(letter: Letter, area: Area, is_inside: [Bool], rock: Rock) -> Plot {
  proved require is_inside.size == cell_count and is_inside.has(true)

  Plot {
    letter,
    area,
    is_inside,
    counts_from: rock.round,
    opening: tally(is_inside, rock),
    history: History(rock.round),
  }
}

pub fn Plot.count_from_now(edit self, rock: Rock) {
  claim @counts_from == rock.round and is_balanced(self, rock.market)
  claim identical(self, Plot {
    ..old self,
    counts_from: rock.round,
    opening: @opening,
    came_in: Totals {},
    went_out: Totals {},
  })

  (@counts_from, @opening) = (rock.round, tally(@is_inside, rock))
  (@came_in, @went_out) = (Totals {}, Totals {})
}

// Adds the rock's latest round.
pub fn Plot.record(edit self, rock: Rock) {
  claim has_counted(rock.deals, old self, self)

  // Neither line is ever netted against the other.
  claim every good: Good {
    amount(@came_in, good) >= amount(old @came_in, good)
      and amount(@went_out, good) >= amount(old @went_out, good)
  }

  @count_crossings(rock.deals)
  if rock.round % rounds_per_point == 0 {
    @history.end_stretch(rock.round, @well_being(rock), @cells_alive(rock))
  }
}

fn Plot.count_crossings(edit self, deals: [Deal]) {
  claim has_counted(deals, old self, self)

  for deal in deals {
    if @is_inside[deal.sugar_seller] == @is_inside[deal.mineral_seller] { continue }
    if @is_inside[deal.sugar_seller] {
      @went_out.sugar += deal.swap.sugar
      @came_in.minerals += deal.swap.minerals
      @history.add_trade(deal.swap.minerals)
    } else {
      @came_in.sugar += deal.swap.sugar
      @went_out.minerals += deal.swap.minerals
      @history.add_trade(deal.swap.sugar)
    }
  }
}

pub fn Plot.size(self) -> Int { @is_inside.count(is_inside => is_inside) }

pub fn Plot.cells_alive(self, rock: Rock) -> Int {
  var cells_alive = 0
  for cell in 0..cell_count {
    if @is_inside[cell] and rock.lichen.is_alive(cell) { cells_alive += 1 }
  }

  cells_alive
}

// The average over all of the plot's cells, rounded down. Bare ones hold nothing, and so score 0.
pub fn Plot.well_being(self, rock: Rock) -> Int {
  var total = 0
  for cell in 0..cell_count {
    if @is_inside[cell] { total += rock.market.stocks[cell].well_being() }
  }

  total / @size()
}

pub fn tally(is_inside: [Bool], rock: Rock) -> Tally {
  proved require is_inside.size == cell_count
  spec cells = range_list(0, cell_count)
  claim every good: Good {
    amount(result.held, good)
        == cells.sum(cell => if_inside(is_inside, cell, held_by(cell, rock.market, good)))
      and amount(result.gathered, good) == cells.sum(
        cell => if_inside(is_inside, cell, part_of(cell, rock.market.gathered_by, good))
      )
      and amount(result.used, good)
        == cells.sum(cell => if_inside(is_inside, cell, part_of(cell, rock.market.used_by, good)))
  }

  claim every good: Good {
    surplus_of(result, good) == surplus_in(is_inside, rock.market, good)
  }

  var held = Totals {}, gathered = Totals {}, used = Totals {}
  for cell in 0..cell_count {
    if not is_inside[cell] { continue }
    held.add(rock.market.stocks[cell].sugar, rock.market.stocks[cell].minerals)
    gathered.add(rock.market.gathered_by[cell].sugar, rock.market.gathered_by[cell].minerals)
    used.add(rock.market.used_by[cell].sugar, rock.market.used_by[cell].minerals)
  }

  Tally { held, gathered, used }
}
