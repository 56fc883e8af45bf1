import shading { vec2 }
import test_tabs
import ../helpers/page { cell_color, colors_along, open_page, point_at, redraw }

with test_tabs

test "a ring shows the brush's reach, and nothing is painted until a press" {
  set_time_limit(480s)
  tab = open_page()
  point_at(tab, vec2(58, 22))
  point_at(tab, vec2(58, 23))
  redraw(tab)
  expect colors_along(tab, vec2(58, 26.6), vec2(58, 27.2))
    .any(color => color.r > 170 and color.b > 170)
  expect cell_color(tab, vec2(58, 23)).r < 120
}

test "the eraser's ring goes around all that it would wipe away" {
  set_time_limit(480s)
  tab = open_page()
  tab.type("Rock", "Bare rock")
  tab.click("Erase")
  point_at(tab, vec2(58, 26))
  redraw(tab)

  // It wipes away whatever is within 3.2 cells.
  expect colors_along(tab, vec2(58, 29.05), vec2(58, 29.35)).any(color => color.brightness() > 480)
}
