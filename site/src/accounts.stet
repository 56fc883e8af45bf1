// A plot's figures, for the page to show.
import ./market { Totals }
import ./plot { Letter, Plot, tally }
import ./rock { Rock }

pub data Accounts {
  key letter: Letter,
  counts_from: Size,
  cells: Int,
  living: Int,
  well_being: Int,
  held_at_start: Totals,
  gathered: Totals,
  came_in: Totals,
  went_out: Totals,
  used: Totals,
  held_now: Totals,
}

pub fn Accounts.of(watched: Plot, rock: Rock) -> Accounts {
  (opening, now) = (watched.opening, tally(watched.is_inside, rock))
  Accounts {
    letter: watched.letter,
    counts_from: watched.counts_from,
    cells: watched.size(),
    living: watched.living(rock),
    well_being: watched.well_being(rock),
    held_at_start: opening.held,
    gathered: rise(opening.gathered, now.gathered),
    came_in: watched.came_in,
    went_out: watched.went_out,
    used: rise(opening.used, now.used),
    held_now: now.held,
  }
}

fn rise(from: Totals, to: Totals) -> Totals {
  Totals { sugar: to.sugar - from.sugar, minerals: to.minerals - from.minerals }
}
