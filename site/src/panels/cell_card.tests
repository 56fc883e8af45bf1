// What the lens's card says of a cell.
import shading { vec2 }
import test_tabs { css }
import ../lattice
import ../page { look_at, open_rock, run_until }

with test_tabs

test "a newcomer's card doesn't say that a busy trader lives on its packed lunch" {
  set_time_limit(480s)
  tab = open_rock("Sealed wall")
  run_until(tab, 3000)
  look_at(tab, lattice.cell_at(vec2(62.3, 33.9)) else panic("it's on the boulder"))
  expect tab.texts(css(".cell h2, .cell h2 + p, #holdings")) == [
    "A newcomer",
    "It came with a packed lunch, and it's too soon to tell whether it can live by trade.",
    "It holds 128 sugar and 4,008 minerals.",
  ]
}
