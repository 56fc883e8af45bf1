import shading { vec2 }
import test_tabs { BrowserTab, css, open_blank_tab, wait }
import ./census { Census }
import ./helpers/page {
  canvas, cell_color, color_at, colors_along, drag, is_crack, is_crystal, look_at, open_page,
  pause_and_replay, point_at, redraw, round_shown, touch,
}
import ./keys
import ./lattice { CellId }
import ./market { Deal }
import ./rock { Rock }
import ./routes

with test_tabs

test "each tool paints where it's dragged, on a wide screen and on a phone" {
  set_time_limit(480s)
  (width, height) = each((1100, 640), (430, 900))
  tab = open_page(width, height)
  redraw(tab)
  shaded = cell_color(tab, vec2(57, 27))
  tab.set_gpu_drawing(false)
  drag(tab, "Sunlight", vec2(55, 27), vec2(59, 27))
  drag(tab, "Vein", vec2(28, 7), vec2(36, 7))
  drag(tab, "Crack", vec2(33, 40), vec2(33, 50))
  drag(tab, "Erase", vec2(48, 16), vec2(48, 18))
  redraw(tab)
  expect cell_color(tab, vec2(57, 27)).brightness() > shaded.brightness() + 80
  expect colors_along(tab, vec2(30, 7), vec2(34, 7)).any(is_crystal)
  expect colors_along(tab, vec2(32, 45), vec2(34, 45)).any(is_crack)
  expect not colors_along(tab, vec2(47, 17), vec2(49, 17)).any(is_crack)
}

test "paint lands under the pointer on a canvas that's a hair taller than it's wide" {
  set_time_limit(480s)
  tab = open_page(768, 1130)
  box = tab.bounding_box(canvas)
  expect box.width < box.height < box.width + 0.5

  tab.type("Rock", "Bare rock")
  tab.point_at(canvas, 500.0, 300.0)
  tab.pointer_down()
  tab.pointer_up()
  redraw(tab)
  (under, mirrored) = (tab.color_at(canvas, 500.0, 300.0), tab.color_at(canvas, 300.0, 500.0))
  expect under.r > under.b + 40 and mirrored.r < mirrored.b + 20
}

test "choosing another rock replaces the picture and the question" {
  set_time_limit(480s)
  tab = open_page()
  tab.type("Rock", "Sealed wall")
  redraw(tab)
  expect tab.texts(css(".question"))
    == ["Each side has a glut of one good. Erase a little of the wall. Who gains?"]
  expect colors_along(tab, vec2(44, 47), vec2(46, 47)).any(is_crack)
  expect not colors_along(tab, vec2(66.5, 9), vec2(69.5, 9)).any(is_crystal)
}

// The rounds that are played in a second.
fn pace(tab: BrowserTab) -> Int {
  before = round_shown(tab)
  wait(1700ms)
  (round_shown(tab) - before) / 2
}

test "time can be hurried, paused and stepped" {
  set_time_limit(480s)
  tab = open_page()
  expect 52 <= pace(tab) <= 68
  tab.click("Fast forward")
  expect 208 <= pace(tab) <= 272
  tab.click("Pause")
  expect pace(tab) == 0

  before = round_shown(tab)
  tab.click("Play one round")
  expect round_shown(tab) == before + 1
  tab.click("Start over")
  expect round_shown(tab) == 0
}

test "the books show what the cells hold, and that trade has made nothing" {
  set_time_limit(480s)
  tab = open_page()
  wait(5s)
  world = pause_and_replay(tab)
  (market, counted) = (world.rock.market, Census.of(world.rock))
  for (good, figures) in [
    (
      "sugar",
      [market.gathered.sugar, market.used.sugar, market.stocks.sum(stock => stock.sugar), 0],
    ),
    (
      "minerals",
      [
        market.gathered.minerals,
        market.used.minerals,
        market.stocks.sum(stock => stock.minerals),
        0,
      ],
    ),
  ] {
    expect tab.texts(css(".books .{good}"))
      == figures.map(figure => "{figure.with_commas()} {good}")
  }

  expect tab.texts(css(".books dt")) == ["Gathered", "Eaten or lost", "Held now", "Made by trade"]
  expect counted.middlemen > 0
  expect tab.texts(css(".counts dd"))
    == [counted.cells_alive(), counted.middlemen, world.rock.deals.size].map(
      count => count.with_commas()
    )
}

test "the world outlasts the loss of the GPU" {
  set_time_limit(480s)
  tab = open_page()
  drag(tab, "Crack", vec2(33, 40), vec2(33, 50))
  wait(50ms)
  tab.lose_gpu()
  wait(2500ms)
  redraw(tab)
  expect colors_along(tab, vec2(32, 45), vec2(34, 45)).any(is_crack)
}

test "the lens shows a middleman's goods as a pie, and the page tells of its swaps" {
  set_time_limit(480s)
  tab = open_page()
  wait(5s)
  rock = pause_and_replay(tab).rock
  is_middleman = routes.middlemen(rock)
  sale = rock.deals.filter(deal => is_middleman[deal.sugar_seller]).max_by(deal => deal.swap.sugar)
    else panic("there are rivers")
  (at, stock) = (rock.lattice.centers[sale.sugar_seller], rock.market.stocks[sale.sugar_seller])
  tab.click("Pick up the lens")
  drag(tab, "Lens", vec2(80, 27), at)
  wait(300ms)
  expect tab.texts(css(".cell h2")) == ["A middleman"]
  expect tab.texts(css("#holdings")) == [
    "It holds {Int(stock.sugar).with_commas()} sugar and {Int(stock.minerals).with_commas()} minerals.",
  ]

  (sugar, minerals) = (sale.swap.sugar, sale.swap.minerals)
  gain = (sale.sugar_seller_had.sugar - sugar) * (sale.sugar_seller_had.minerals + minerals)
    - sale.sugar_seller_had.well_being()
  others = (sale.mineral_seller_had.sugar + sugar) * (sale.mineral_seller_had.minerals - minerals)
    - sale.mineral_seller_had.well_being()
  expect tab.texts(css(".cell li:last-child div")) == ["Sold {sugar} sugar for {minerals} minerals"]
  expect tab.texts(css(".cell li:last-child small"))
    == ["Well-being +{gain.with_commas()}, neighbor's +{others.with_commas()}"]

  redraw(tab)
  (left, right) = (color_at(tab, at - vec2(0.4, 0)), color_at(tab, at + vec2(0.4, 0)))
  expect left.r > left.b + 80 and right.b > right.r + 80

  // Where sugar is plentiful, its slice reaches most of the way around.
  glutted = rock.market.stocks.find_where(other => other.sugar > 7 * other.minerals > 700)
    else panic("the sun makes a glut")
  middle = rock.lattice.centers[glutted]
  drag(tab, "Lens", vec2(80, 45), middle)
  redraw(tab)
  upper_right = color_at(tab, middle + vec2(0.2, -0.35))
  expect upper_right.r > upper_right.b + 80
}

// The swaps in which a cell was given sugar, with the largest first.
fn purchases(rock: Rock, cell: CellId) -> List<Deal> {
  rock.deals.filter(deal => deal.mineral_seller == cell).sorted_by(deal => -deal.swap.sugar)
}

// The first cell on the left of the rock, well away from where `look_at` parks the lens.
fn find_cell(is_wanted: fn(CellId) -> Bool) -> CellId {
  for cell in 0..lattice.cell_count {
    if lattice.center(cell).x < 60 and is_wanted(cell) { return cell }
  }

  panic("no cell is like that")
}

test "the card tells of a cell's largest purchase of sugar, and what each side gained by it" {
  set_time_limit(480s)
  tab = open_page()
  rock = pause_and_replay(tab).rock

  // The largest is neither its first purchase nor its last, and the cell sold sugar too.
  cell = find_cell(cell => {
    [largest, second, third] = purchases(rock, cell) else return false
    largest.swap.sugar > second.swap.sugar
      and largest.swap.sugar > largest.swap.minerals > 1
      and min(second.border, third.border) < largest.border < max(second.border, third.border)
      and rock.deals.any(deal => deal.sugar_seller == cell)
  })

  deal = purchases(rock, cell)[0]
  (sugar, minerals) = (deal.swap.sugar, deal.swap.minerals)
  (had, other) = (deal.mineral_seller_had, deal.sugar_seller_had)
  gain = (had.sugar + sugar) * (had.minerals - minerals) - had.sugar * had.minerals
  others = (other.sugar - sugar) * (other.minerals + minerals) - other.sugar * other.minerals
  expect gain != others

  look_at(tab, cell)
  expect tab.texts(css(".cell li:first-child div"))
    == ["Bought {sugar} sugar for {minerals} minerals"]
  expect tab.texts(css(".cell li:first-child small"))
    == ["Well-being +{gain.with_commas()}, neighbor's +{others.with_commas()}"]

  // A cell that only sold sugar has nothing on that line.
  look_at(
    tab,
    find_cell(
      id => purchases(rock, id).is_empty() and rock.deals.any(sale => sale.sugar_seller == id)
    ),
  )

  expect tab.texts(css(".cell li:first-child")) == ["Bought no sugar this round"]
  expect tab.texts(css(".cell li:last-child div"))[0].starts_with("Sold ")
  expect tab.count(css(".cell li small")) == 1
}

test "a ring that's drawn around a middleman stops its swaps, and makes it a castaway" {
  set_time_limit(480s)
  tab = open_page()
  rock = pause_and_replay(tab).rock
  is_middleman = routes.middlemen(rock)
  cell =
    find_cell(id => is_middleman[id] and purchases(rock, id).any(deal => deal.swap.sugar > 100))
  look_at(tab, cell)
  expect tab.texts(css(".cell h2")) == ["A middleman"]

  tab.click("Crack")
  ring = [vec2(-1, -1), vec2(1, -1), vec2(1, 1), vec2(-1, 1)].map(
    corner => lattice.center(cell) + corner * 0.35
  )
  point_at(tab, ring[3])
  tab.pointer_down()
  for corner in ring { point_at(tab, corner) }

  tab.pointer_up()
  tab.click("Play one round")
  look_at(tab, cell)
  expect tab.texts(css(".cell h2")) == ["A castaway"]
  expect tab.texts(css(".cell li")) == ["Bought no sugar this round", "Sold no sugar this round"]
}

test "a crack can be drawn with the keyboard alone" {
  set_time_limit(480s)
  tab = open_page()
  tab.press("3")
  expect tab.texts(css(".tools [aria-pressed=true]")) == ["Crack"]
  for _ in 0..10 { tab.press_in(canvas, "right") }

  for _ in 0..4 { tab.press_in(canvas, "shift+down") }

  tab.press_in(canvas, "down")
  redraw(tab)
  expect colors_along(tab, vec2(53, 29.5), vec2(55, 29.5)).any(is_crack)
  expect not colors_along(tab, vec2(50, 26.5), vec2(50, 28.5)).any(is_crack)
}

test "the arrow keys can put the lens on a cell that lies between two whole steps" {
  set_time_limit(480s)
  tab = open_page()
  rock = pause_and_replay(tab).rock
  start = vec2(40, 35)
  on_steps = List.filled_by(49, k => lattice.cell_at(start + vec2(F32(k % 7), F32(k / 7)) - 3))
  cell = find_cell(id => (lattice.center(id) - start).length() < 2 and not on_steps.has(id))
  stock = rock.market.stocks[cell]
  wanted = "It holds {Int(stock.sugar).with_commas()} sugar and {Int(stock.minerals).with_commas()} minerals."

  tab.press("6")
  for _ in 0..4 {
    for key in ["left", "up"] { tab.press_in(canvas, key) }
  }

  var seen = List<Text>()
  for row in 0..9 {
    for _ in 0..8 {
      tab.press(if row % 2 == 0 { "right" } else { "left" })
      wait(20ms)
      seen.append(tab.texts(css("#holdings")))
    }

    tab.press("down")
  }

  expect seen.has(wanted)
}

test "F hurries time after a rock has been chosen, and doesn't wipe what a finger has painted" {
  set_time_limit(480s)
  tab = open_page()
  tab.focus("Rock")
  tab.type("Rock", "Bare rock")
  tab.finger_down(canvas, 200.0, 200.0)
  tab.finger_move(canvas, 200.0, 400.0)
  tab.finger_up()
  tab.press("f")
  expect tab.value("Rock") == "bare_rock"
  expect tab.attribute("Fast forward", "aria-pressed") == "true"
}

// What the controls show after each shortcut in turn, starting with the focus in one of them.
fn effects_of_shortcuts(focused: Str) -> List<Text> {
  tab = open_blank_tab()
  tab.visit("/")
  tab.press("5")
  tab.focus(focused)
  var shown = List<Text>()
  for command in keys.commands {
    tab.press(command.keys)
    tool = tab.texts(css(".tools [aria-pressed=true]")).join("")
    counts = ["[aria-label=Pause]", ".buttons [aria-pressed=true]", "dialog"].map(
      selector => tab.count(css(selector))
    )
    shown.push("{tab.value("Rock")} {tool} {counts.map(count => "{count}").join(" ")}")
  }

  tab.close()
  shown
}

test "each shortcut does the same whichever control has the focus" {
  set_time_limit(480s)
  expected = effects_of_shortcuts(canvas)
  expect expected.last() == "hillside Plot 0 1 1"
  for control in ["Rock", "Start over", "Crack", "Sugar sellers", "Pick up the lens"] {
    expect effects_of_shortcuts(control) == expected
  }
}

test "the page fits a window that's 320 pixels wide" {
  tab = open_blank_tab()
  tab.resize(320, 640)
  tab.visit("/")
  expect not tab.overflows_horizontally(css("html"))
}

test "every control is within the window's width, from a small phone's to a laptop's" {
  set_time_limit(480s)
  tab = open_blank_tab()
  tab.visit("/")

  // The notes move beside the rock at 833.
  for width in 320..1400 by 27 {
    tab.resize(width, 640)
    for box in tab.bounding_boxes(css("button, select")) {
      expect 0.0 <= box.x and box.x + box.width <= F64(width)
    }
  }
}

// How tall the rock is drawn, or 0 unless all of it is in the window.
fn rock_height(tab: BrowserTab, width: Int, height: Int) -> F64 {
  box = tab.bounding_box(canvas)
  is_in_sight = 0.0 <= box.x
    and box.x + box.width <= F64(width)
    and 0.0 <= box.y
    and box.y + box.height <= F64(height)
  if is_in_sight { min(box.height, box.width * 55.0 / 88.0) } else { 0.0 }
}

test "on a phone held sideways, the rock is large enough to paint, and paint lands under a finger" {
  set_time_limit(480s)
  (width, height, least) =
    each((844, 340, 227.0), (844, 390, 260.0), (932, 430, 287.0), (568, 320, 214.0))
  tab = open_page(width, height, is_phone: true)
  tab.type("Rock", "Bare rock")
  tab.tap("Pause")
  touch(tab, vec2(70, 44))
  expect rock_height(tab, width, height) >= least

  // Sunlight reaches 4.6 cells.
  redraw(tab)
  colors = [vec2(0, 0), vec2(-6, 0), vec2(6, 0), vec2(0, -6), vec2(0, 6)].map(
    offset => color_at(tab, vec2(70, 44) + offset)
  )
  expect colors.map(color => color.r > color.b + 40) == [true, false, false, false, false]
}

test "in any short, wide window, the rock is two thirds as tall as the window, and all in sight" {
  set_time_limit(480s)
  tab = open_blank_tab()
  if each(true, false) { tab.add_touch_screen() }
  tab.visit("/")

  // The widths take in both ends of the range, and both sides of the notes' move at 833.
  for width in List.filled_by(17, k => 568 + 24 * k) + [833, 956] {
    for height in 320..=440 by 40 {
      tab.resize(width, height)
      expect rock_height(tab, width, height) >= F64(height) * 2.0 / 3.0
      expect not tab.overflows_horizontally(css("html"))
    }
  }
}

test "the help explains the bargain, and closes again" {
  tab = open_blank_tab()
  tab.visit("/")
  tab.click("How it works")
  expect tab.has_text(css("dialog"), "each has 50 of both and scores 2,500")
  expect tab.has_text(css("dialog"), "cost 9 sugar if sugar sellers had the upper hand, and 71 if")
  expect tab.has_text(css("dialog"), "To lay a plot, press Enter at one corner")
  expect tab.has_text(css("dialog"), "A paused rock stays paused there")
  expect tab.has_text(css("dialog"), "Choosing another rock asks first if there's a plot")
  tab.click("Back to the rock")
  expect tab.count(css("dialog")) == 0
}

test "a browser with no GPU is told so" {
  tab = open_blank_tab()
  tab.visit("/")
  wait(100ms)
  expect tab.is_visible("This page needs a browser that has WebGPU.")
}
