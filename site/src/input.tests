import shading { vec2 }
import test_tabs { css, wait }
import ./helpers/page {
  canvas, cell_color, colors_along, drag, find_cell, is_crack, is_crystal, letters_shown, open_page,
  open_rock, pause_and_replay, redraw, tool_shown,
}
import ./lattice

with test_tabs

test "each tool paints where it's dragged, on a wide screen and on a phone" {
  set_time_limit(480s)
  (width, height) = each((1100, 640), (430, 900))
  tab = open_page(width, height)
  redraw(tab)
  shaded = cell_color(tab, vec2(57, 27))
  tab.set_gpu_drawing(false)
  drag(tab, "Sunlight", vec2(55, 27), vec2(59, 27))
  drag(tab, "Vein", vec2(28, 7), vec2(36, 7))
  drag(tab, "Crack", vec2(33, 40), vec2(33, 50))
  drag(tab, "Erase", vec2(48, 16), vec2(48, 18))
  redraw(tab)
  expect cell_color(tab, vec2(57, 27)).brightness() > shaded.brightness() + 80
  expect colors_along(tab, vec2(30, 7), vec2(34, 7)).any(is_crystal)
  expect colors_along(tab, vec2(32, 45), vec2(34, 45)).any(is_crack)
  expect not colors_along(tab, vec2(47, 17), vec2(49, 17)).any(is_crack)
}

test "paint lands under the pointer on a canvas that's a hair taller than it's wide" {
  set_time_limit(480s)
  tab = open_page(768, 1130)
  box = tab.bounding_box(canvas)
  expect box.width < box.height < box.width + 0.5

  tab.type("Rock", "Bare rock")
  tab.point_at(canvas, 500.0, 300.0)
  tab.pointer_down()
  tab.pointer_up()
  redraw(tab)
  (under, mirrored) = (tab.color_at(canvas, 500.0, 300.0), tab.color_at(canvas, 300.0, 500.0))
  expect under.r > under.b + 40 and mirrored.r < mirrored.b + 20
}

test "a crack can be drawn with the keyboard alone" {
  set_time_limit(480s)
  tab = open_page()
  tab.press("3")
  expect tool_shown(tab) == "Crack"
  for _ in 0..10 { tab.press_in(canvas, "right") }

  for _ in 0..4 { tab.press_in(canvas, "shift+down") }

  tab.press_in(canvas, "down")
  redraw(tab)
  expect colors_along(tab, vec2(53, 29.5), vec2(55, 29.5)).any(is_crack)
  expect not colors_along(tab, vec2(50, 26.5), vec2(50, 28.5)).any(is_crack)
}

test "the arrow keys can put the lens on a cell that lies between two whole steps" {
  set_time_limit(480s)
  tab = open_page()
  rock = pause_and_replay(tab).rock
  start = vec2(40, 35)
  on_steps = List.filled_by(49, k => lattice.cell_at(start + vec2(F32(k % 7), F32(k / 7)) - 3))
  cell = find_cell(id => (lattice.center(id) - start).length() < 2 and not on_steps.has(id))
  stock = rock.market.stocks[cell]
  wanted = "It holds {Int(stock.sugar).with_commas()} sugar and {Int(stock.minerals).with_commas()} minerals."

  tab.press("6")
  for _ in 0..4 {
    for key in ["left", "up"] { tab.press_in(canvas, key) }
  }

  var seen = List<Text>()
  for row in 0..9 {
    for _ in 0..8 {
      tab.press(if row % 2 == 0 { "right" } else { "left" })
      wait(20ms)
      seen.append(tab.texts(css("#holdings")))
    }

    tab.press("down")
  }

  expect seen.has(wanted)
}

test "a click with the right button leaves no mark, and one with the left does" {
  set_time_limit(480s)
  tab = open_rock("Maze")
  drag(tab, "Plot", vec2(20, 10), vec2(70, 40))
  tab.click("Crack")
  tab.right_click(canvas)
  wait(400ms)
  expect tab.count(css(".chart")) == 1 and tab.count(css(".mark")) == 0

  tab.click(canvas)
  wait(400ms)
  expect tab.count(css(".mark")) == 1
}

test "a second finger lays no plot, and doesn't disturb the one that the first is laying" {
  set_time_limit(480s)
  tab = open_rock("Maze")
  tab.click("Plot")
  tab.finger_down(canvas, 200.0, 200.0)
  tab.finger_down(canvas, 500.0, 150.0, finger: 2)
  tab.finger_move(canvas, 700.0, 450.0, finger: 2)
  tab.finger_up(finger: 2)
  expect letters_shown(tab) == ""

  tab.finger_move(canvas, 300.0, 300.0)
  tab.finger_up()
  expect letters_shown(tab) == "A"

  tab.finger_down(canvas, 200.0, 200.0)
  tab.finger_move(canvas, 300.0, 300.0)
  tab.finger_up()
  expect letters_shown(tab) == "AB"
  expect tab.texts(css(".plot-a .health")) == tab.texts(css(".plot-b .health"))
}
