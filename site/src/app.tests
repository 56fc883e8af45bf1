import shading { vec2 }
import test_tabs { css, open_blank_tab, wait }
import ./helpers/page {
  canvas, cell_color, colors_along, drag, find_cell, is_crack, is_crystal, open_page,
  pause_and_replay, redraw,
}
import ./keys
import ./lattice

with test_tabs

test "each tool paints where it's dragged, on a wide screen and on a phone" {
  set_time_limit(480s)
  (width, height) = each((1100, 640), (430, 900))
  tab = open_page(width, height)
  redraw(tab)
  shaded = cell_color(tab, vec2(57, 27))
  tab.set_gpu_drawing(false)
  drag(tab, "Sunlight", vec2(55, 27), vec2(59, 27))
  drag(tab, "Vein", vec2(28, 7), vec2(36, 7))
  drag(tab, "Crack", vec2(33, 40), vec2(33, 50))
  drag(tab, "Erase", vec2(48, 16), vec2(48, 18))
  redraw(tab)
  expect cell_color(tab, vec2(57, 27)).brightness() > shaded.brightness() + 80
  expect colors_along(tab, vec2(30, 7), vec2(34, 7)).any(is_crystal)
  expect colors_along(tab, vec2(32, 45), vec2(34, 45)).any(is_crack)
  expect not colors_along(tab, vec2(47, 17), vec2(49, 17)).any(is_crack)
}

test "paint lands under the pointer on a canvas that's a hair taller than it's wide" {
  set_time_limit(480s)
  tab = open_page(768, 1130)
  box = tab.bounding_box(canvas)
  expect box.width < box.height < box.width + 0.5

  tab.type("Rock", "Bare rock")
  tab.point_at(canvas, 500.0, 300.0)
  tab.pointer_down()
  tab.pointer_up()
  redraw(tab)
  (under, mirrored) = (tab.color_at(canvas, 500.0, 300.0), tab.color_at(canvas, 300.0, 500.0))
  expect under.r > under.b + 40 and mirrored.r < mirrored.b + 20
}

test "the world outlasts the loss of the GPU" {
  set_time_limit(480s)
  tab = open_page()
  drag(tab, "Crack", vec2(33, 40), vec2(33, 50))
  wait(50ms)
  tab.lose_gpu()
  wait(2500ms)
  redraw(tab)
  expect colors_along(tab, vec2(32, 45), vec2(34, 45)).any(is_crack)
}

test "a crack can be drawn with the keyboard alone" {
  set_time_limit(480s)
  tab = open_page()
  tab.press("3")
  expect tab.texts(css(".tools [aria-pressed=true]")) == ["Crack"]
  for _ in 0..10 { tab.press_in(canvas, "right") }

  for _ in 0..4 { tab.press_in(canvas, "shift+down") }

  tab.press_in(canvas, "down")
  redraw(tab)
  expect colors_along(tab, vec2(53, 29.5), vec2(55, 29.5)).any(is_crack)
  expect not colors_along(tab, vec2(50, 26.5), vec2(50, 28.5)).any(is_crack)
}

test "the arrow keys can put the lens on a cell that lies between two whole steps" {
  set_time_limit(480s)
  tab = open_page()
  rock = pause_and_replay(tab).rock
  start = vec2(40, 35)
  on_steps = List.filled_by(49, k => lattice.cell_at(start + vec2(F32(k % 7), F32(k / 7)) - 3))
  cell = find_cell(id => (lattice.center(id) - start).length() < 2 and not on_steps.has(id))
  stock = rock.market.stocks[cell]
  wanted = "It holds {Int(stock.sugar).with_commas()} sugar and {Int(stock.minerals).with_commas()} minerals."

  tab.press("6")
  for _ in 0..4 {
    for key in ["left", "up"] { tab.press_in(canvas, key) }
  }

  var seen = List<Text>()
  for row in 0..9 {
    for _ in 0..8 {
      tab.press(if row % 2 == 0 { "right" } else { "left" })
      wait(20ms)
      seen.append(tab.texts(css("#holdings")))
    }

    tab.press("down")
  }

  expect seen.has(wanted)
}

test "F hurries time after a rock has been chosen, and doesn't wipe what a finger has painted" {
  set_time_limit(480s)
  tab = open_page()
  tab.focus("Rock")
  tab.type("Rock", "Bare rock")
  tab.finger_down(canvas, 200.0, 200.0)
  tab.finger_move(canvas, 200.0, 400.0)
  tab.finger_up()
  tab.press("f")
  expect tab.value("Rock") == "bare_rock"
  expect tab.attribute("Fast forward", "aria-pressed") == "true"
}

// What the controls show after each shortcut in turn, starting with the focus in one of them.
fn effects_of_shortcuts(focused: Str) -> List<Text> {
  tab = open_blank_tab()
  tab.visit("/")
  tab.press("5")
  tab.focus(focused)
  var shown = List<Text>()
  for command in keys.commands {
    tab.press(command.keys)
    tool = tab.texts(css(".tools [aria-pressed=true]")).join("")
    counts = ["[aria-label=Pause]", ".buttons [aria-pressed=true]", "dialog"].map(
      selector => tab.count(css(selector))
    )
    shown.push("{tab.value("Rock")} {tool} {counts.map(count => "{count}").join(" ")}")
  }

  tab.close()
  shown
}

test "each shortcut does the same whichever control has the focus" {
  set_time_limit(480s)
  expected = effects_of_shortcuts(canvas)
  expect expected.last() == "hillside Plot 0 1 1"
  for control in ["Rock", "Start over", "Crack", "Sugar sellers", "Pick up the lens"] {
    expect effects_of_shortcuts(control) == expected
  }
}

test "a browser with no GPU is told so" {
  tab = open_blank_tab()
  tab.visit("/")
  wait(100ms)
  expect tab.is_visible("This page needs a browser that has WebGPU.")
}
