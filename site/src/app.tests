import shading { vec2 }
import test_tabs { BrowserTab, css, open_blank_tab, wait }
import ./lattice

with test_tabs

const canvas = css("canvas")

fn open_page() -> BrowserTab {
  tab = open_blank_tab()
  tab.add_gpu()
  tab.resize(880, 550)
  tab.visit("/")
  wait(50ms)
  tab
}

// The middle of the cell at a place on the rock, clear of its dark rim. A unit is ten pixels.
fn cell_color(tab: BrowserTab, x: F32, y: F32) -> (Int, Int, Int) {
  at = lattice.center(lattice.cell_at(vec2(x, y)) else panic("it's off the boulder")) * 10
  color = tab.color_at(canvas, F64(at.x), F64(at.y))
  (color.r, color.g, color.b)
}

test "the first screen has warm cells in the sun, and cool ones beside a vein" {
  set_time_limit(120s)
  tab = open_page()
  (sunny, rich) = (cell_color(tab, 28, 24), cell_color(tab, 62, 12))
  expect sunny.0 > 150 and sunny.0 > sunny.2 + 60
  expect rich.2 > rich.0 + 60
}

// The colors of the pixels in a short row, one unit apart at most.
fn colors_across(tab: BrowserTab, from_x: Int, to_x: Int, y: Int) -> List<(Int, Int, Int)> {
  List.filled_by((to_x - from_x) / 2, k => {
    color = tab.color_at(canvas, F64(from_x + 2 * k), F64(y))
    (color.r, color.g, color.b)
  })
}

test "a crack is black, and a vein has pale crystals" {
  set_time_limit(120s)
  tab = open_page()
  expect colors_across(tab, 470, 490, 170).any(((r, g, b)) => r + g + b < 40)
  expect colors_across(tab, 665, 695, 90).any(((r, g, b)) => r > 150 and b > 200)
}
