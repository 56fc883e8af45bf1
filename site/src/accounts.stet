// A plot's figures, for the page to show.
import ./balance { amount, held_by, if_inside, is_balanced, part_of }
import ./barter { Good }
import ./lattice { cell_count }
import ./market { Totals }
import ./plot { Letter, Plot, tally }
import ./rock { Rock }

pub data Accounts {
  key letter: Letter,
  counts_from: Size,
  cells: Int,
  cells_alive: Int,
  well_being: Int,
  held_at_start: Totals,
  gathered: Totals,
  came_in: Totals,
  went_out: Totals,
  used: Totals,
  held_now: Totals,
}

pub fn Accounts.of(watched: Plot, rock: Rock) -> Accounts {
  proved require is_balanced(watched, rock.market)
  claim every good: Good {
    amount(result.held_at_start, good)
        + amount(result.gathered, good)
        + amount(result.came_in, good)
        - amount(result.went_out, good)
        - amount(result.used, good)
      == amount(result.held_now, good)
  }

  // No line is made to fit the others.
  claim result.held_at_start == watched.opening.held
  claim result.came_in == watched.came_in and result.went_out == watched.went_out
  claim every good: Good {
    (cells, is_inside, market) = (range_list(0, cell_count), watched.is_inside, rock.market)
    amount(result.held_now, good)
        == cells.sum(cell => if_inside(is_inside, cell, held_by(cell, market, good)))
      and amount(watched.opening.gathered, good) + amount(result.gathered, good)
        == cells.sum(cell => if_inside(is_inside, cell, part_of(cell, market.gathered_by, good)))
      and amount(watched.opening.used, good) + amount(result.used, good)
        == cells.sum(cell => if_inside(is_inside, cell, part_of(cell, market.used_by, good)))
  }

  (opening, now) = (watched.opening, tally(watched.is_inside, rock))
  Accounts {
    letter: watched.letter,
    counts_from: watched.counts_from,
    cells: watched.size(),
    cells_alive: watched.cells_alive(rock),
    well_being: watched.well_being(rock),
    held_at_start: opening.held,
    gathered: rise(opening.gathered, now.gathered),
    came_in: watched.came_in,
    went_out: watched.went_out,
    used: rise(opening.used, now.used),
    held_now: now.held,
  }
}

fn rise(from: Totals, to: Totals) -> Totals {
  Totals { sugar: to.sugar - from.sugar, minerals: to.minerals - from.minerals }
}
