import shading { Vec2, vec2 }
import test_tabs { BrowserTab, css }
import ./helpers/page { canvas, drag, letters_shown, open_rock, point_at }
import ./lattice

with test_tabs

fn press_all(tab: BrowserTab, keys: Str) {
  for key in keys.split(' ') { tab.press_in(canvas, key) }
}

test "the keyboard lays the plot that a drag does, by Enter or by Shift" {
  set_time_limit(480s)
  tab = open_rock("Maze")
  tab.press("7")
  press_all(tab, "enter enter enter right right down down escape enter enter left left up up")
  expect letters_shown(tab) == ""

  press_all(tab, "enter right right right down down enter")
  press_all(tab, "shift+left shift+left shift+left shift+up shift+up enter")
  drag(tab, "Plot", vec2(44, 27.5), vec2(47, 29.5))
  expect letters_shown(tab) == "ABC"
  centers = List.filled_by(lattice.cell_count, cell => lattice.center(cell))
  cells = centers.count(at => 44 < at.x < 47 and 27.5 < at.y < 29.5)
  expect tab.texts(css(".health span:first-child")) == List.filled(3, "0 of {cells} cells alive")
}

test "a finger lays a plot on a phone, unless the browser takes the touch away" {
  set_time_limit(480s)
  tab = open_rock("Maze", 390, 800)
  tab.click("Plot")
  for is_canceled in [true, false] {
    expect letters_shown(tab) == ""
    tab.finger_down(canvas, 1.0, 1.0)
    tab.finger_move(canvas, 389.0, tab.bounding_box(canvas).height / 2.0)
    if is_canceled { tab.cancel_touch() } else { tab.finger_up() }
  }

  expect letters_shown(tab) == "A" and tab.has_text(css(".health"), "0 of 2,211 cells alive")
}

test "a plot that's half laid is given up with its tool" {
  set_time_limit(480s)
  tab = open_rock("Maze")
  tab.press("7")
  point_at(tab, vec2(20, 20))
  tab.pointer_down()
  point_at(tab, vec2(40, 40))
  tab.press("4")
  tab.press("7")
  tab.pointer_up()
  expect letters_shown(tab) == ""
}

fn press_enter_at(tab: BrowserTab, at: Vec2) {
  point_at(tab, at)
  tab.press_in(canvas, "enter")
}

test "a plot that's half laid is given up when the rock starts over" {
  set_time_limit(480s)
  tab = open_rock("Maze")
  tab.click("Plot")
  press_enter_at(tab, vec2(20, 20))
  tab.click("Start over")
  press_enter_at(tab, vec2(36, 0.5))
  expect letters_shown(tab) == ""

  press_enter_at(tab, vec2(52, 54.5))
  expect letters_shown(tab) == "A" and tab.has_text(css(".health"), "0 of 882 cells alive")
}
