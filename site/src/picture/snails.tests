import shading { vec2 }
import test_tabs
import ../helpers/page { colors_along, drag, open_page, redraw }

with test_tabs

test "a snail appears where it's set down" {
  set_time_limit(480s)
  tab = open_page()
  at = vec2(58, 20)
  drag(tab, "Snail", at, at)
  redraw(tab)
  expect colors_along(tab, at - 1, at + 1).count(color => color.r > 140 and color.r > color.b + 30)
    >= 3
  expect colors_along(tab, at + vec2(4, 4), at + vec2(6, 6)).all(color => color.r < 140)
}
