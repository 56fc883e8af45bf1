// What the lens's card says of a cell.
import shading { vec2 }
import test_tabs { css, wait }
import ../helpers/page { drag, look_at, open_rock, round_shown, run_until }
import ../helpers/rocks { cell_under }

with test_tabs

test "a newcomer's card doesn't say that a busy trader lives on its packed lunch" {
  set_time_limit(480s)
  tab = open_rock("Sealed wall")
  run_until(tab, 3000)
  look_at(tab, cell_under(vec2(62.3, 33.9)))
  expect tab.texts(css(".cell h2, .cell h2 + p, #holdings")) == [
    "A newcomer",
    "It came with a packed lunch, and it's too soon to tell whether it can live by trade.",
    "It holds 128 sugar and 4,008 minerals.",
  ]
}

const warning = "It has run out, and starves unless it trades now."
const waiting = "It has run out, and is waiting for its next harvest."

test "a cell that has run out is only said to starve if it lacks the supply that would feed it" {
  set_time_limit(480s)
  (brushes, until_its_turn, afterward) = each(
    (
      "Sunlight Vein",
      waiting,
      "A lucky cell | It holds 355 sugar and 514 minerals. | To it, 1 sugar is worth 1.4 minerals.",
    ),
    ("Sunlight", waiting, "A cell in the sun | It holds 355 sugar and 0 minerals. | {warning}"),
    ("Vein", warning, "Bare rock"),
  )
  tab = open_rock("Far shores")
  run_until(tab, 3000)
  at = vec2(65, 24.1)
  for brush in brushes.split(' ') { drag(tab, brush, at, at) }

  look_at(tab, cell_under(at))
  for round in 3000..=3007 {
    expect round_shown(tab) == round
    expect tab.texts(css("#holdings, #valuation"))
      == ["It holds 0 sugar and 1 mineral.", until_its_turn]
    tab.click("Play one round")
  }

  expect round_shown(tab) == 3008
  expect tab.texts(css(".cell h2, #holdings, #valuation")).join(" | ") == afterward
}

test "with no cell under the lens, the card says what to do" {
  set_time_limit(480s)
  tab = open_rock("Maze")
  drag(tab, "Lens", vec2(1, 1), vec2(1, 1))
  wait(300ms)
  expect tab.texts(css(".cell h2, .cell p")) == ["One cell", "Move the lens onto the rock."]

  tab.click("Crack")
  wait(300ms)
  expect tab.texts(css(".cell h2, .cell p"))
    == ["One cell", "Pick up the lens to see what a cell holds, and why it agrees to each swap."]
}
