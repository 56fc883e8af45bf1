import shading { vec2 }
import test_tabs { BrowserTab, css, open_blank_tab, wait }
import ./census { Census }
import ./scenes { Scene }
import ./world { World }
import ./page {
  Color, canvas, cell_color, color_at, colors_along, drag, open_page, point_at, redraw,
}

with test_tabs

fn is_crack(color: Color) -> Bool { color.brightness() < 40 }
fn is_crystal(color: Color) -> Bool { color.r > 150 and color.b > 200 }

test "the first screen has warm cells in the sun, cool ones by a vein, crystals and a crack" {
  set_time_limit(480s)
  tab = open_page()
  redraw(tab)
  (sunny, rich) = (cell_color(tab, vec2(28, 24)), cell_color(tab, vec2(62, 12)))
  expect sunny.r > 150 and sunny.r > sunny.b + 60
  expect rich.b > rich.r + 60
  expect colors_along(tab, vec2(66.5, 9), vec2(69.5, 9)).any(is_crystal)
  expect colors_along(tab, vec2(47, 17), vec2(49, 17)).any(is_crack)
}

test "each tool paints where it's dragged, on a wide screen and on a phone" {
  set_time_limit(480s)
  (width, height) = each((1100, 640), (430, 900))
  tab = open_page(width, height)
  redraw(tab)
  shaded = cell_color(tab, vec2(57, 27))
  tab.set_gpu_drawing(false)
  drag(tab, "Sunlight", vec2(55, 27), vec2(59, 27))
  drag(tab, "Vein", vec2(28, 7), vec2(36, 7))
  drag(tab, "Crack", vec2(33, 40), vec2(33, 50))
  drag(tab, "Erase", vec2(48, 16), vec2(48, 18))
  redraw(tab)
  expect cell_color(tab, vec2(57, 27)).brightness() > shaded.brightness() + 80
  expect colors_along(tab, vec2(30, 7), vec2(34, 7)).any(is_crystal)
  expect colors_along(tab, vec2(32, 45), vec2(34, 45)).any(is_crack)
  expect not colors_along(tab, vec2(47, 17), vec2(49, 17)).any(is_crack)
}

test "choosing another rock replaces the picture and the question" {
  set_time_limit(480s)
  tab = open_page()
  tab.type("Rock", "Sealed wall")
  redraw(tab)
  expect tab.texts(css(".question"))
    == ["Each side has a glut of one good. Erase a little of the wall. Who gains?"]
  expect colors_along(tab, vec2(44, 47), vec2(46, 47)).any(is_crack)
  expect not colors_along(tab, vec2(66.5, 9), vec2(69.5, 9)).any(is_crystal)
}

test "a snail appears where it's set down" {
  set_time_limit(480s)
  tab = open_page()
  at = vec2(58, 20)
  drag(tab, "Snail", at, at)
  redraw(tab)
  expect colors_along(tab, at - 1, at + 1).count(color => color.r > 140 and color.r > color.b + 30)
    >= 3
  expect colors_along(tab, at + vec2(4, 4), at + vec2(6, 6)).all(color => color.r < 140)
}

test "asking for rain brings a shower, which darkens the rock where it falls" {
  set_time_limit(480s)
  tab = open_page()
  redraw(tab)
  (left, right) = (vec2(26, 25), vec2(76, 41))
  (left_before, right_before) = (cell_color(tab, left), cell_color(tab, right))
  tab.set_gpu_drawing(false)
  tab.click("Make it rain")
  wait(3s)
  redraw(tab)
  expect cell_color(tab, left).r < left_before.r - 30
  expect cell_color(tab, right).r > right_before.r - 15
}

fn round_shown(tab: BrowserTab) -> Int {
  wait(300ms)
  words = tab.texts(css("#round"))[0]
  words.replace("round ", "").replace(",", "").to_int() else panic("it's a number")
}

// The rounds that are played in a second.
fn pace(tab: BrowserTab) -> Int {
  before = round_shown(tab)
  wait(1700ms)
  (round_shown(tab) - before) / 2
}

test "time can be hurried, paused and stepped" {
  set_time_limit(480s)
  tab = open_page()
  expect 52 <= pace(tab) <= 68
  tab.click("Fast forward")
  expect 208 <= pace(tab) <= 272
  tab.click("Pause")
  expect pace(tab) == 0

  before = round_shown(tab)
  tab.click("Play one round")
  expect round_shown(tab) == before + 1
  tab.click("Start over")
  expect round_shown(tab) < 100
}

// Pauses the page, and plays the same rounds here. That gives the world that it should be showing.
fn pause_and_replay(tab: BrowserTab) -> World {
  tab.click("Pause")
  var world = World(Scene.hillside.rock())
  world.play(round_shown(tab))
  world
}

test "the books show what the cells hold, and that trade has made nothing" {
  set_time_limit(480s)
  tab = open_page()
  wait(5s)
  world = pause_and_replay(tab)
  (market, counted) = (world.rock.market, Census.of(world.rock))
  for (good, figures) in [
    (
      "sugar",
      [market.gathered.sugar, market.used.sugar, market.stocks.sum(stock => stock.sugar), 0],
    ),
    (
      "minerals",
      [
        market.gathered.minerals,
        market.used.minerals,
        market.stocks.sum(stock => stock.minerals),
        0,
      ],
    ),
  ] {
    expect tab.texts(css(".books .{good}"))
      == figures.map(figure => "{figure.with_commas()} {good}")
  }

  expect tab.texts(css(".books dt")) == ["Gathered", "Eaten or lost", "Held now", "Made by trade"]
  expect counted.middlemen > 0
  expect tab.texts(css(".counts dd"))
    == [counted.living(), counted.middlemen, world.rock.deals.size].map(
      count => count.with_commas()
    )
}

test "the lens shows a middleman's goods as a pie, and the page tells of its swaps" {
  set_time_limit(480s)
  tab = open_page()
  wait(5s)
  rock = pause_and_replay(tab).rock
  sale = rock.deals.filter(deal => rock.lives_by_trade(deal.buyer)).max_by(deal => deal.swap.sugar)
    else panic("there are rivers")
  (at, stock) = (rock.lattice.centers[sale.buyer], rock.market.stocks[sale.buyer])
  tab.click("Pick up the lens")
  drag(tab, "Lens", vec2(80, 27), at)
  wait(300ms)
  expect tab.texts(css(".cell h2")) == ["A middleman"]
  expect tab.texts(css("#holdings")) == [
    "It holds {Int(stock.sugar).with_commas()} sugar and {Int(stock.minerals).with_commas()} minerals.",
  ]

  (sugar, minerals) = (sale.swap.sugar, sale.swap.minerals)
  gain =
    (sale.buyer_had.sugar - sugar) * (sale.buyer_had.minerals + minerals) - sale.buyer_had.welfare()
  others = (sale.seller_had.sugar + sugar) * (sale.seller_had.minerals - minerals)
    - sale.seller_had.welfare()
  expect tab.texts(css(".cell li:last-child div")) == ["Sold {sugar} sugar for {minerals} minerals"]
  expect tab.texts(css(".cell li:last-child small"))
    == ["Well-being +{gain.with_commas()}, neighbor's +{others.with_commas()}"]

  redraw(tab)
  (left, right) = (color_at(tab, at - vec2(0.4, 0)), color_at(tab, at + vec2(0.4, 0)))
  expect left.r > left.b + 80 and right.b > right.r + 80
}

test "a crack can be drawn with the keyboard alone" {
  set_time_limit(480s)
  tab = open_page()
  tab.press("3")
  expect tab.texts(css(".tools [aria-pressed=true]")) == ["Crack"]
  for _ in 0..10 { tab.press_in(canvas, "right") }

  for _ in 0..4 { tab.press_in(canvas, "shift+down") }

  tab.press_in(canvas, "down")
  redraw(tab)
  expect colors_along(tab, vec2(53, 29.5), vec2(55, 29.5)).any(is_crack)
  expect not colors_along(tab, vec2(50, 26.5), vec2(50, 28.5)).any(is_crack)
}

test "the help explains the bargain, and closes again" {
  tab = open_blank_tab()
  tab.visit("/")
  tab.click("How it works")
  expect tab.has_text(css("dialog"), "each has 50 of both and scores 2,500")
  tab.click("Back to the rock")
  expect tab.count(css("dialog")) == 0
}

test "a browser with no GPU is told so" {
  tab = open_blank_tab()
  tab.visit("/")
  wait(100ms)
  expect tab.is_visible("This page needs a browser that has WebGPU.")
}
