// The picture as a whole.
import shading { vec2 }
import test_tabs
import ../helpers/page {
  cell_color, color_at, colors_along, drag, is_crack, is_crystal, open_page, redraw,
}

with test_tabs

test "the first screen has warm cells in the sun, cool ones by a vein, crystals and a crack" {
  set_time_limit(480s)
  tab = open_page()
  redraw(tab)
  (sunny, rich) = (cell_color(tab, vec2(28, 24)), cell_color(tab, vec2(62, 12)))
  expect sunny.r > 150 and sunny.r > sunny.b + 60
  expect rich.b > rich.r + 60
  expect colors_along(tab, vec2(66.5, 9), vec2(69.5, 9)).any(is_crystal)
  expect colors_along(tab, vec2(47, 17), vec2(49, 17)).any(is_crack)
}

test "the ground beside the boulder stays dark, even where sunlight is painted" {
  set_time_limit(480s)
  tab = open_page(1500, 500)
  drag(tab, "Sunlight", vec2(3, 3), vec2(3, 3))
  redraw(tab)

  // Rows of cells wrap around, so the second place is where a ghost of the far sun would fall.
  for at in [vec2(3, 3), vec2(-12, 42)] { expect color_at(tab, at).brightness() < 80 }
}
