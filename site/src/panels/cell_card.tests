// What the lens's card says of a cell.
import shading { vec2 }
import test_tabs { css, wait }
import ../helpers/page {
  color_at, drag, find_cell, look_at, open_page, open_rock, pause_and_replay, point_at, redraw,
  round_shown, run_until,
}
import ../helpers/rocks { cell_under }
import ../lattice { CellId }
import ../market { Deal }
import ../rock { Rock }
import ../routes

with test_tabs

test "a newcomer's card doesn't say that a busy trader lives on its packed lunch" {
  set_time_limit(480s)
  tab = open_rock("Sealed wall")
  run_until(tab, 3000)
  look_at(tab, cell_under(vec2(62.3, 33.9)))
  expect tab.texts(css(".cell h2, .cell h2 + p, #holdings")) == [
    "A newcomer",
    "It came with a packed lunch, and it's too soon to tell whether it can live by trade.",
    "It holds 128 sugar and 4,008 minerals.",
  ]
}

const warning = "It has run out, and starves unless it trades now."
const waiting = "It has run out, and is waiting for its next harvest."

test "a cell that has run out is only said to starve if it lacks the supply that would feed it" {
  set_time_limit(480s)
  (brushes, until_its_turn, afterward) = each(
    (
      "Sunlight Vein",
      waiting,
      "A lucky cell | It holds 355 sugar and 514 minerals. | To it, 1 sugar is worth 1.4 minerals.",
    ),
    ("Sunlight", waiting, "A cell in the sun | It holds 355 sugar and 0 minerals. | {warning}"),
    ("Vein", warning, "Bare rock"),
  )
  tab = open_rock("Far shores")
  run_until(tab, 3000)
  at = vec2(65, 24.1)
  for brush in brushes.split(' ') { drag(tab, brush, at, at) }

  look_at(tab, cell_under(at))
  for round in 3000..=3007 {
    expect round_shown(tab) == round
    expect tab.texts(css("#holdings, #valuation"))
      == ["It holds 0 sugar and 1 mineral.", until_its_turn]
    tab.click("Play one round")
  }

  expect round_shown(tab) == 3008
  expect tab.texts(css(".cell h2, #holdings, #valuation")).join(" | ") == afterward
}

test "with no cell under the lens, the card says what to do" {
  set_time_limit(480s)
  tab = open_rock("Maze")
  drag(tab, "Lens", vec2(1, 1), vec2(1, 1))
  wait(300ms)
  expect tab.texts(css(".cell h2, .cell p")) == ["One cell", "Move the lens onto the rock."]

  tab.click("Crack")
  wait(300ms)
  expect tab.texts(css(".cell h2, .cell p"))
    == ["One cell", "Pick up the lens to see what a cell holds, and why it agrees to each swap."]
}

test "the lens shows a middleman's goods as a pie, and the page tells of its swaps" {
  set_time_limit(480s)
  tab = open_page()
  wait(5s)
  rock = pause_and_replay(tab).rock
  is_middleman = routes.middlemen(rock)
  sale = rock.deals.filter(deal => is_middleman[deal.sugar_seller]).max_by(deal => deal.swap.sugar)
    else panic("there are rivers")
  (at, stock) = (rock.lattice.centers[sale.sugar_seller], rock.market.stocks[sale.sugar_seller])
  tab.click("Pick up the lens")
  drag(tab, "Lens", vec2(80, 27), at)
  wait(300ms)
  expect tab.texts(css(".cell h2")) == ["A middleman"]
  expect tab.texts(css("#holdings")) == [
    "It holds {Int(stock.sugar).with_commas()} sugar and {Int(stock.minerals).with_commas()} minerals.",
  ]

  (sugar, minerals) = (sale.swap.sugar, sale.swap.minerals)
  gain = (sale.sugar_seller_had.sugar - sugar) * (sale.sugar_seller_had.minerals + minerals)
    - sale.sugar_seller_had.well_being()
  others = (sale.mineral_seller_had.sugar + sugar) * (sale.mineral_seller_had.minerals - minerals)
    - sale.mineral_seller_had.well_being()
  expect tab.texts(css(".cell li:last-child div")) == ["Sold {sugar} sugar for {minerals} minerals"]
  expect tab.texts(css(".cell li:last-child small"))
    == ["Well-being +{gain.with_commas()}, neighbor's +{others.with_commas()}"]

  redraw(tab)
  (left, right) = (color_at(tab, at - vec2(0.4, 0)), color_at(tab, at + vec2(0.4, 0)))
  expect left.r > left.b + 80 and right.b > right.r + 80

  // Where sugar is plentiful, its slice reaches most of the way around.
  glutted = rock.market.stocks.find_where(other => other.sugar > 7 * other.minerals > 700)
    else panic("the sun makes a glut")
  middle = rock.lattice.centers[glutted]
  drag(tab, "Lens", vec2(80, 45), middle)
  redraw(tab)
  upper_right = color_at(tab, middle + vec2(0.2, -0.35))
  expect upper_right.r > upper_right.b + 80
}

// The swaps in which a cell was given sugar, with the largest first.
fn purchases(rock: Rock, cell: CellId) -> List<Deal> {
  rock.deals.filter(deal => deal.mineral_seller == cell).sorted_by(deal => -deal.swap.sugar)
}

test "the card tells of a cell's largest purchase of sugar, and what each side gained by it" {
  set_time_limit(480s)
  tab = open_page()
  rock = pause_and_replay(tab).rock

  // The largest is neither its first purchase nor its last, and the cell sold sugar too.
  cell = find_cell(cell => {
    [largest, second, third] = purchases(rock, cell) else return false
    largest.swap.sugar > second.swap.sugar
      and largest.swap.sugar > largest.swap.minerals > 1
      and min(second.border, third.border) < largest.border < max(second.border, third.border)
      and rock.deals.any(deal => deal.sugar_seller == cell)
  })

  deal = purchases(rock, cell)[0]
  (sugar, minerals) = (deal.swap.sugar, deal.swap.minerals)
  (had, other) = (deal.mineral_seller_had, deal.sugar_seller_had)
  gain = (had.sugar + sugar) * (had.minerals - minerals) - had.sugar * had.minerals
  others = (other.sugar - sugar) * (other.minerals + minerals) - other.sugar * other.minerals
  expect gain != others

  look_at(tab, cell)
  expect tab.texts(css(".cell li:first-child div"))
    == ["Bought {sugar} sugar for {minerals} minerals"]
  expect tab.texts(css(".cell li:first-child small"))
    == ["Well-being +{gain.with_commas()}, neighbor's +{others.with_commas()}"]

  // A cell that only sold sugar has nothing on that line.
  look_at(
    tab,
    find_cell(
      id => purchases(rock, id).is_empty() and rock.deals.any(sale => sale.sugar_seller == id)
    ),
  )

  expect tab.texts(css(".cell li:first-child")) == ["Bought no sugar this round"]
  expect tab.texts(css(".cell li:last-child div"))[0].starts_with("Sold ")
  expect tab.count(css(".cell li small")) == 1
}

test "a ring that's drawn around a middleman stops its swaps, and makes it a castaway" {
  set_time_limit(480s)
  tab = open_page()
  rock = pause_and_replay(tab).rock
  is_middleman = routes.middlemen(rock)
  cell =
    find_cell(id => is_middleman[id] and purchases(rock, id).any(deal => deal.swap.sugar > 100))
  look_at(tab, cell)
  expect tab.texts(css(".cell h2")) == ["A middleman"]

  tab.click("Crack")
  ring = [vec2(-1, -1), vec2(1, -1), vec2(1, 1), vec2(-1, 1)].map(
    corner => lattice.center(cell) + corner * 0.35
  )
  point_at(tab, ring[3])
  tab.pointer_down()
  for corner in ring { point_at(tab, corner) }

  tab.pointer_up()
  tab.click("Play one round")
  look_at(tab, cell)
  expect tab.texts(css(".cell h2")) == ["A castaway"]
  expect tab.texts(css(".cell li")) == ["Bought no sugar this round", "Sold no sugar this round"]
}
