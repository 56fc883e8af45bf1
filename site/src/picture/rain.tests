import shading { Vec2, vec2 }
import test_tabs { BrowserTab, wait }
import ../helpers/page { colors_along, open_page, redraw }

with test_tabs

// A spark or a raindrop can land on any one pixel, so this takes several.
fn mean_red(tab: BrowserTab, at: Vec2) -> Int {
  colors_along(tab, at - 1.5, at + 1.5).sum(color => color.r) / 16
}

test "asking for rain brings a shower, which darkens the rock where it falls" {
  set_time_limit(480s)
  tab = open_page()
  redraw(tab)
  (left, right) = (vec2(26, 25), vec2(76, 41))
  (left_before, right_before) = (mean_red(tab, left), mean_red(tab, right))
  tab.set_gpu_drawing(false)
  tab.click("Make it rain")
  wait(3s)
  redraw(tab)
  expect mean_red(tab, left) < left_before - 30
  expect mean_red(tab, right) > right_before - 15
}

test "raindrops make pale rings under the shower, and not ahead of it" {
  set_time_limit(480s)
  tab = open_page()
  tab.type("Rock", "Bare rock")
  wait(3s)
  redraw(tab)
  for (x, is_raining) in [(F32(24), true), (F32(66), false)] {
    colors = [F32(16), 22, 28, 34].flat_map(y => colors_along(tab, vec2(x - 2, y), vec2(x + 2, y)))
    expect colors.any(color => color.b > 90 and color.b > color.r + 15) == is_raining
  }
}
