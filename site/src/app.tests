import math
import shading { Vec2, vec2 }
import test_tabs { BrowserTab, css, open_blank_tab, wait }
import ./barter { Good }
import ./census { Census }
import ./helpers/page {
  Color, canvas, cell_color, color_at, colors_along, drag, look_at, open_page, point_at, redraw,
  round_shown, touch,
}
import ./keys
import ./lattice { CellId }
import ./lichen { Supply }
import ./market { Deal }
import ./picture/rivers
import ./rates
import ./rock { Rock }
import ./routes
import ./scenes { Scene }
import ./world { World }

with test_tabs

fn is_crack(color: Color) -> Bool { color.brightness() < 40 }
fn is_crystal(color: Color) -> Bool { color.r > 150 and color.b > 200 }

test "the first screen has warm cells in the sun, cool ones by a vein, crystals and a crack" {
  set_time_limit(480s)
  tab = open_page()
  redraw(tab)
  (sunny, rich) = (cell_color(tab, vec2(28, 24)), cell_color(tab, vec2(62, 12)))
  expect sunny.r > 150 and sunny.r > sunny.b + 60
  expect rich.b > rich.r + 60
  expect colors_along(tab, vec2(66.5, 9), vec2(69.5, 9)).any(is_crystal)
  expect colors_along(tab, vec2(47, 17), vec2(49, 17)).any(is_crack)
}

test "each tool paints where it's dragged, on a wide screen and on a phone" {
  set_time_limit(480s)
  (width, height) = each((1100, 640), (430, 900))
  tab = open_page(width, height)
  redraw(tab)
  shaded = cell_color(tab, vec2(57, 27))
  tab.set_gpu_drawing(false)
  drag(tab, "Sunlight", vec2(55, 27), vec2(59, 27))
  drag(tab, "Vein", vec2(28, 7), vec2(36, 7))
  drag(tab, "Crack", vec2(33, 40), vec2(33, 50))
  drag(tab, "Erase", vec2(48, 16), vec2(48, 18))
  redraw(tab)
  expect cell_color(tab, vec2(57, 27)).brightness() > shaded.brightness() + 80
  expect colors_along(tab, vec2(30, 7), vec2(34, 7)).any(is_crystal)
  expect colors_along(tab, vec2(32, 45), vec2(34, 45)).any(is_crack)
  expect not colors_along(tab, vec2(47, 17), vec2(49, 17)).any(is_crack)
}

test "paint lands under the pointer on a canvas that's a hair taller than it's wide" {
  set_time_limit(480s)
  tab = open_page(768, 1130)
  box = tab.bounding_box(canvas)
  expect box.width < box.height < box.width + 0.5

  tab.type("Rock", "Bare rock")
  tab.point_at(canvas, 500.0, 300.0)
  tab.pointer_down()
  tab.pointer_up()
  redraw(tab)
  (under, mirrored) = (tab.color_at(canvas, 500.0, 300.0), tab.color_at(canvas, 300.0, 500.0))
  expect under.r > under.b + 40 and mirrored.r < mirrored.b + 20
}

test "choosing another rock replaces the picture and the question" {
  set_time_limit(480s)
  tab = open_page()
  tab.type("Rock", "Sealed wall")
  redraw(tab)
  expect tab.texts(css(".question"))
    == ["Each side has a glut of one good. Erase a little of the wall. Who gains?"]
  expect colors_along(tab, vec2(44, 47), vec2(46, 47)).any(is_crack)
  expect not colors_along(tab, vec2(66.5, 9), vec2(69.5, 9)).any(is_crystal)
}

test "a snail appears where it's set down" {
  set_time_limit(480s)
  tab = open_page()
  at = vec2(58, 20)
  drag(tab, "Snail", at, at)
  redraw(tab)
  expect colors_along(tab, at - 1, at + 1).count(color => color.r > 140 and color.r > color.b + 30)
    >= 3
  expect colors_along(tab, at + vec2(4, 4), at + vec2(6, 6)).all(color => color.r < 140)
}

// A spark or a raindrop can land on any one pixel, so this takes several.
fn mean_red(tab: BrowserTab, at: Vec2) -> Int {
  colors_along(tab, at - 1.5, at + 1.5).sum(color => color.r) / 16
}

test "asking for rain brings a shower, which darkens the rock where it falls" {
  set_time_limit(480s)
  tab = open_page()
  redraw(tab)
  (left, right) = (vec2(26, 25), vec2(76, 41))
  (left_before, right_before) = (mean_red(tab, left), mean_red(tab, right))
  tab.set_gpu_drawing(false)
  tab.click("Make it rain")
  wait(3s)
  redraw(tab)
  expect mean_red(tab, left) < left_before - 30
  expect mean_red(tab, right) > right_before - 15
}

test "raindrops make pale rings under the shower, and not ahead of it" {
  set_time_limit(480s)
  tab = open_page()
  tab.type("Rock", "Bare rock")
  wait(3s)
  redraw(tab)
  for (x, is_raining) in [(F32(24), true), (F32(66), false)] {
    colors = [F32(16), 22, 28, 34].flat_map(y => colors_along(tab, vec2(x - 2, y), vec2(x + 2, y)))
    expect colors.any(color => color.b > 90 and color.b > color.r + 15) == is_raining
  }
}

// The rounds that are played in a second.
fn pace(tab: BrowserTab) -> Int {
  before = round_shown(tab)
  wait(1700ms)
  (round_shown(tab) - before) / 2
}

test "time can be hurried, paused and stepped" {
  set_time_limit(480s)
  tab = open_page()
  expect 52 <= pace(tab) <= 68
  tab.click("Fast forward")
  expect 208 <= pace(tab) <= 272
  tab.click("Pause")
  expect pace(tab) == 0

  before = round_shown(tab)
  tab.click("Play one round")
  expect round_shown(tab) == before + 1
  tab.click("Start over")
  expect round_shown(tab) == 0
}

// Pauses the page, and plays the same rounds here. That gives the world that it should be showing.
fn pause_and_replay(tab: BrowserTab) -> World {
  tab.click("Pause")
  var world = World(Scene.hillside.rock())
  world.play(round_shown(tab))
  world
}

test "the books show what the cells hold, and that trade has made nothing" {
  set_time_limit(480s)
  tab = open_page()
  wait(5s)
  world = pause_and_replay(tab)
  (market, counted) = (world.rock.market, Census.of(world.rock))
  for (good, figures) in [
    (
      "sugar",
      [market.gathered.sugar, market.used.sugar, market.stocks.sum(stock => stock.sugar), 0],
    ),
    (
      "minerals",
      [
        market.gathered.minerals,
        market.used.minerals,
        market.stocks.sum(stock => stock.minerals),
        0,
      ],
    ),
  ] {
    expect tab.texts(css(".books .{good}"))
      == figures.map(figure => "{figure.with_commas()} {good}")
  }

  expect tab.texts(css(".books dt")) == ["Gathered", "Eaten or lost", "Held now", "Made by trade"]
  expect counted.middlemen > 0
  expect tab.texts(css(".counts dd"))
    == [counted.cells_alive(), counted.middlemen, world.rock.deals.size].map(
      count => count.with_commas()
    )
}

// The hue of a color as an angle, in sixths of a turn from red.
fn hue(color: Color) -> F64 {
  (r, g, b) = (F64(color.r), F64(color.g), F64(color.b))
  ((g - b) * 0.866).atan2(r - (g + b) / 2.0) * 6.0 / math.tau
}

// Cells of a band that are plain to see: settled, in the shade, and with no river or snail on them.
fn quiet_cells(world: World, band: Int) -> List<Vec2> {
  world.cushions.filter_map(cushion => {
    (cell, at) = (cushion.cell, world.rock.lattice.centers[cushion.cell])
    stock = world.rock.market.stocks[cell]
    is_in_band = (rates.level(stock) - F32(band - 6)).abs() < 0.2 and stock.well_being() > 10_000
    is_quiet = world.rock.lattice.ways[cell].all(way => world.traffic.flows[way.border].abs() < 4)
    is_clear =
      world.rock.supplies[cell] == Supply {} and (world.rock.grazers.snails[0].at - at).length() > 5
    if is_in_band and is_quiet and is_clear { some(at) } else { none }
  })
}

test "a cell has the color that the key gives its exchange rate" {
  set_time_limit(480s)
  tab = open_page()
  world = pause_and_replay(tab)
  redraw(tab)
  for (band, key_color) in [
    (3, Color { r: 0x33, g: 0x97, b: 0xdc }),
    (6, Color { r: 0x78, g: 0xc6, b: 0x6e }),
    (9, Color { r: 0xf4, g: 0xb0, b: 0x33 }),
  ] {
    places = quiet_cells(world, band)
    expect (hue(color_at(tab, places[places.size / 2])) - hue(key_color)).abs() < 0.2

    style = tab.attribute(css(".bands .swatch:nth-child({band + 1})"), "style") else ""
    expect style.contains("rgb({key_color.r}, {key_color.g}, {key_color.b})")
  }

  counts = Census.of(world.rock).cells_in_band
  tallest = counts.find(counts.max() else 0) else panic("the most is one of them")
  expect (tab.attribute(css(".bands .swatch:nth-child({tallest + 1})"), "style") else "").contains(
    "height: 100%"
  )
}

// The heads of a good's sparks that are in midstream, at their brightest, and away from the others.
fn lone_sparks(world: World, good: Good) -> List<Vec2> {
  heads = rivers.sparks(world.parcels, world.traffic).map(spark => spark.trail.to)
  var found = List<Vec2>()
  for index, parcel in world.parcels.all {
    is_alone = heads.count(other => (other - heads[index]).length() < 1) == 1
    is_midstream = 36 < heads[index].x < 58
    if parcel.good == good and parcel.brightness() == 1 and is_alone and is_midstream {
      found.push(heads[index])
    }
  }

  found
}

test "busy borders have bright threads, sugar has gold sparks and minerals have blue ones" {
  set_time_limit(480s)
  tab = open_page(1400, 800)
  world = pause_and_replay(tab)
  redraw(tab)
  busiest = rivers.threads(world.rock, world.traffic, world.cushions)
    .filter(thread => 22 < thread.path.from.y < 34 and thread.path.from.x > 66)
    .sorted_by(thread => (thread.strength * -1000).to_int_clamped())
  expect busiest[..8].count(
    thread => color_at(tab, thread.path.from.mix(thread.path.to, 0.5)).brightness() > 440
  ) >= 6

  gold = lone_sparks(world, :sugar)[..4].map(at => color_at(tab, at))
  blue = lone_sparks(world, :minerals)[..4].map(at => color_at(tab, at))
  expect gold.all(color => color.r > 220 and color.b < 160)
  expect blue.all(color => color.b > 220 and color.r < 160)
}

test "the world outlasts the loss of the GPU" {
  set_time_limit(480s)
  tab = open_page()
  drag(tab, "Crack", vec2(33, 40), vec2(33, 50))
  wait(50ms)
  tab.lose_gpu()
  wait(2500ms)
  redraw(tab)
  expect colors_along(tab, vec2(32, 45), vec2(34, 45)).any(is_crack)
}

test "a ring shows the brush's reach, and nothing is painted until a press" {
  set_time_limit(480s)
  tab = open_page()
  point_at(tab, vec2(58, 22))
  point_at(tab, vec2(58, 23))
  redraw(tab)
  expect colors_along(tab, vec2(58, 26.6), vec2(58, 27.2))
    .any(color => color.r > 170 and color.b > 170)
  expect cell_color(tab, vec2(58, 23)).r < 120
}

test "the eraser's ring goes around all that it would wipe away" {
  set_time_limit(480s)
  tab = open_page()
  tab.type("Rock", "Bare rock")
  tab.click("Erase")
  point_at(tab, vec2(58, 26))
  redraw(tab)

  // It wipes away whatever is within 3.2 cells.
  expect colors_along(tab, vec2(58, 29.05), vec2(58, 29.35)).any(color => color.brightness() > 480)
}

test "the lens shows a middleman's goods as a pie, and the page tells of its swaps" {
  set_time_limit(480s)
  tab = open_page()
  wait(5s)
  rock = pause_and_replay(tab).rock
  is_middleman = routes.middlemen(rock)
  sale = rock.deals.filter(deal => is_middleman[deal.sugar_seller]).max_by(deal => deal.swap.sugar)
    else panic("there are rivers")
  (at, stock) = (rock.lattice.centers[sale.sugar_seller], rock.market.stocks[sale.sugar_seller])
  tab.click("Pick up the lens")
  drag(tab, "Lens", vec2(80, 27), at)
  wait(300ms)
  expect tab.texts(css(".cell h2")) == ["A middleman"]
  expect tab.texts(css("#holdings")) == [
    "It holds {Int(stock.sugar).with_commas()} sugar and {Int(stock.minerals).with_commas()} minerals.",
  ]

  (sugar, minerals) = (sale.swap.sugar, sale.swap.minerals)
  gain = (sale.sugar_seller_had.sugar - sugar) * (sale.sugar_seller_had.minerals + minerals)
    - sale.sugar_seller_had.well_being()
  others = (sale.mineral_seller_had.sugar + sugar) * (sale.mineral_seller_had.minerals - minerals)
    - sale.mineral_seller_had.well_being()
  expect tab.texts(css(".cell li:last-child div")) == ["Sold {sugar} sugar for {minerals} minerals"]
  expect tab.texts(css(".cell li:last-child small"))
    == ["Well-being +{gain.with_commas()}, neighbor's +{others.with_commas()}"]

  redraw(tab)
  (left, right) = (color_at(tab, at - vec2(0.4, 0)), color_at(tab, at + vec2(0.4, 0)))
  expect left.r > left.b + 80 and right.b > right.r + 80

  // Where sugar is plentiful, its slice reaches most of the way around.
  glutted = rock.market.stocks.find_where(other => other.sugar > 7 * other.minerals > 700)
    else panic("the sun makes a glut")
  middle = rock.lattice.centers[glutted]
  drag(tab, "Lens", vec2(80, 45), middle)
  redraw(tab)
  upper_right = color_at(tab, middle + vec2(0.2, -0.35))
  expect upper_right.r > upper_right.b + 80
}

// The swaps in which a cell was given sugar, with the largest first.
fn purchases(rock: Rock, cell: CellId) -> List<Deal> {
  rock.deals.filter(deal => deal.mineral_seller == cell).sorted_by(deal => -deal.swap.sugar)
}

// The first cell on the left of the rock, well away from where `look_at` parks the lens.
fn find_cell(is_wanted: fn(CellId) -> Bool) -> CellId {
  for cell in 0..lattice.cell_count {
    if lattice.center(cell).x < 60 and is_wanted(cell) { return cell }
  }

  panic("no cell is like that")
}

test "the card tells of a cell's largest purchase of sugar, and what each side gained by it" {
  set_time_limit(480s)
  tab = open_page()
  rock = pause_and_replay(tab).rock

  // The largest is neither its first purchase nor its last, and the cell sold sugar too.
  cell = find_cell(cell => {
    [largest, second, third] = purchases(rock, cell) else return false
    largest.swap.sugar > second.swap.sugar
      and largest.swap.sugar > largest.swap.minerals > 1
      and min(second.border, third.border) < largest.border < max(second.border, third.border)
      and rock.deals.any(deal => deal.sugar_seller == cell)
  })

  deal = purchases(rock, cell)[0]
  (sugar, minerals) = (deal.swap.sugar, deal.swap.minerals)
  (had, other) = (deal.mineral_seller_had, deal.sugar_seller_had)
  gain = (had.sugar + sugar) * (had.minerals - minerals) - had.sugar * had.minerals
  others = (other.sugar - sugar) * (other.minerals + minerals) - other.sugar * other.minerals
  expect gain != others

  look_at(tab, cell)
  expect tab.texts(css(".cell li:first-child div"))
    == ["Bought {sugar} sugar for {minerals} minerals"]
  expect tab.texts(css(".cell li:first-child small"))
    == ["Well-being +{gain.with_commas()}, neighbor's +{others.with_commas()}"]

  // A cell that only sold sugar has nothing on that line.
  look_at(
    tab,
    find_cell(
      id => purchases(rock, id).is_empty() and rock.deals.any(sale => sale.sugar_seller == id)
    ),
  )

  expect tab.texts(css(".cell li:first-child")) == ["Bought no sugar this round"]
  expect tab.texts(css(".cell li:last-child div"))[0].starts_with("Sold ")
  expect tab.count(css(".cell li small")) == 1
}

test "a ring that's drawn around a middleman stops its swaps, and makes it a castaway" {
  set_time_limit(480s)
  tab = open_page()
  rock = pause_and_replay(tab).rock
  is_middleman = routes.middlemen(rock)
  cell =
    find_cell(id => is_middleman[id] and purchases(rock, id).any(deal => deal.swap.sugar > 100))
  look_at(tab, cell)
  expect tab.texts(css(".cell h2")) == ["A middleman"]

  tab.click("Crack")
  ring = [vec2(-1, -1), vec2(1, -1), vec2(1, 1), vec2(-1, 1)].map(
    corner => lattice.center(cell) + corner * 0.35
  )
  point_at(tab, ring[3])
  tab.pointer_down()
  for corner in ring { point_at(tab, corner) }

  tab.pointer_up()
  tab.click("Play one round")
  look_at(tab, cell)
  expect tab.texts(css(".cell h2")) == ["A castaway"]
  expect tab.texts(css(".cell li")) == ["Bought no sugar this round", "Sold no sugar this round"]
}

test "the ground beside the boulder stays dark, even where sunlight is painted" {
  set_time_limit(480s)
  tab = open_page(1500, 500)
  drag(tab, "Sunlight", vec2(3, 3), vec2(3, 3))
  redraw(tab)

  // Rows of cells wrap around, so the second place is where a ghost of the far sun would fall.
  for at in [vec2(3, 3), vec2(-12, 42)] { expect color_at(tab, at).brightness() < 80 }
}

test "a crack can be drawn with the keyboard alone" {
  set_time_limit(480s)
  tab = open_page()
  tab.press("3")
  expect tab.texts(css(".tools [aria-pressed=true]")) == ["Crack"]
  for _ in 0..10 { tab.press_in(canvas, "right") }

  for _ in 0..4 { tab.press_in(canvas, "shift+down") }

  tab.press_in(canvas, "down")
  redraw(tab)
  expect colors_along(tab, vec2(53, 29.5), vec2(55, 29.5)).any(is_crack)
  expect not colors_along(tab, vec2(50, 26.5), vec2(50, 28.5)).any(is_crack)
}

test "the arrow keys can put the lens on a cell that lies between two whole steps" {
  set_time_limit(480s)
  tab = open_page()
  rock = pause_and_replay(tab).rock
  start = vec2(40, 35)
  on_steps = List.filled_by(49, k => lattice.cell_at(start + vec2(F32(k % 7), F32(k / 7)) - 3))
  cell = find_cell(id => (lattice.center(id) - start).length() < 2 and not on_steps.has(id))
  stock = rock.market.stocks[cell]
  wanted = "It holds {Int(stock.sugar).with_commas()} sugar and {Int(stock.minerals).with_commas()} minerals."

  tab.press("6")
  for _ in 0..4 {
    for key in ["left", "up"] { tab.press_in(canvas, key) }
  }

  var seen = List<Text>()
  for row in 0..9 {
    for _ in 0..8 {
      tab.press(if row % 2 == 0 { "right" } else { "left" })
      wait(20ms)
      seen.append(tab.texts(css("#holdings")))
    }

    tab.press("down")
  }

  expect seen.has(wanted)
}

test "F hurries time after a rock has been chosen, and doesn't wipe what a finger has painted" {
  set_time_limit(480s)
  tab = open_page()
  tab.focus("Rock")
  tab.type("Rock", "Bare rock")
  tab.finger_down(canvas, 200.0, 200.0)
  tab.finger_move(canvas, 200.0, 400.0)
  tab.finger_up()
  tab.press("f")
  expect tab.value("Rock") == "bare_rock"
  expect tab.attribute("Fast forward", "aria-pressed") == "true"
}

// What the controls show after each shortcut in turn, starting with the focus in one of them.
fn effects_of_shortcuts(focused: Str) -> List<Text> {
  tab = open_blank_tab()
  tab.visit("/")
  tab.press("5")
  tab.focus(focused)
  var shown = List<Text>()
  for command in keys.commands {
    tab.press(command.keys)
    tool = tab.texts(css(".tools [aria-pressed=true]")).join("")
    counts = ["[aria-label=Pause]", ".buttons [aria-pressed=true]", "dialog"].map(
      selector => tab.count(css(selector))
    )
    shown.push("{tab.value("Rock")} {tool} {counts.map(count => "{count}").join(" ")}")
  }

  tab.close()
  shown
}

test "each shortcut does the same whichever control has the focus" {
  set_time_limit(480s)
  expected = effects_of_shortcuts(canvas)
  expect expected.last() == "hillside Plot 0 1 1"
  for control in ["Rock", "Start over", "Crack", "Sugar sellers", "Pick up the lens"] {
    expect effects_of_shortcuts(control) == expected
  }
}

test "the page fits a window that's 320 pixels wide" {
  tab = open_blank_tab()
  tab.resize(320, 640)
  tab.visit("/")
  expect not tab.overflows_horizontally(css("html"))
}

test "every control is within the window's width, from a small phone's to a laptop's" {
  set_time_limit(480s)
  tab = open_blank_tab()
  tab.visit("/")

  // The notes move beside the rock at 833.
  for width in 320..1400 by 27 {
    tab.resize(width, 640)
    for box in tab.bounding_boxes(css("button, select")) {
      expect 0.0 <= box.x and box.x + box.width <= F64(width)
    }
  }
}

// How tall the rock is drawn, or 0 unless all of it is in the window.
fn rock_height(tab: BrowserTab, width: Int, height: Int) -> F64 {
  box = tab.bounding_box(canvas)
  is_in_sight = 0.0 <= box.x
    and box.x + box.width <= F64(width)
    and 0.0 <= box.y
    and box.y + box.height <= F64(height)
  if is_in_sight { min(box.height, box.width * 55.0 / 88.0) } else { 0.0 }
}

test "on a phone held sideways, the rock is large enough to paint, and paint lands under a finger" {
  set_time_limit(480s)
  (width, height, least) =
    each((844, 340, 227.0), (844, 390, 260.0), (932, 430, 287.0), (568, 320, 214.0))
  tab = open_page(width, height, is_phone: true)
  tab.type("Rock", "Bare rock")
  tab.tap("Pause")
  touch(tab, vec2(70, 44))
  expect rock_height(tab, width, height) >= least

  // Sunlight reaches 4.6 cells.
  redraw(tab)
  colors = [vec2(0, 0), vec2(-6, 0), vec2(6, 0), vec2(0, -6), vec2(0, 6)].map(
    offset => color_at(tab, vec2(70, 44) + offset)
  )
  expect colors.map(color => color.r > color.b + 40) == [true, false, false, false, false]
}

test "in any short, wide window, the rock is two thirds as tall as the window, and all in sight" {
  set_time_limit(480s)
  tab = open_blank_tab()
  if each(true, false) { tab.add_touch_screen() }
  tab.visit("/")

  // The widths take in both ends of the range, and both sides of the notes' move at 833.
  for width in List.filled_by(17, k => 568 + 24 * k) + [833, 956] {
    for height in 320..=440 by 40 {
      tab.resize(width, height)
      expect rock_height(tab, width, height) >= F64(height) * 2.0 / 3.0
      expect not tab.overflows_horizontally(css("html"))
    }
  }
}

test "the help explains the bargain, and closes again" {
  tab = open_blank_tab()
  tab.visit("/")
  tab.click("How it works")
  expect tab.has_text(css("dialog"), "each has 50 of both and scores 2,500")
  expect tab.has_text(css("dialog"), "cost 9 sugar if sugar sellers had the upper hand, and 71 if")
  expect tab.has_text(css("dialog"), "To lay a plot, press Enter at one corner")
  expect tab.has_text(css("dialog"), "A paused rock stays paused there")
  expect tab.has_text(css("dialog"), "Choosing another rock asks first if there's a plot")
  tab.click("Back to the rock")
  expect tab.count(css("dialog")) == 0
}

test "a browser with no GPU is told so" {
  tab = open_blank_tab()
  tab.visit("/")
  wait(100ms)
  expect tab.is_visible("This page needs a browser that has WebGPU.")
}
