import shading { vec2 }
import test_tabs { BrowserTab, css, open_blank_tab, wait }
import ./lattice

with test_tabs

const canvas = css("canvas")

fn open_page() -> BrowserTab {
  tab = open_blank_tab()
  tab.add_gpu()
  tab.resize(880, 550)
  tab.visit("/")
  wait(50ms)
  tab
}

// The middle of the cell at a place on the rock, clear of its dark rim. A unit is ten pixels.
fn cell_color(tab: BrowserTab, x: F32, y: F32) -> (Int, Int, Int) {
  at = lattice.center(lattice.cell_at(vec2(x, y)) else panic("it's off the boulder")) * 10
  color = tab.color_at(canvas, F64(at.x), F64(at.y))
  (color.r, color.g, color.b)
}

test "the first screen has warm cells in the sun, and cool ones on a vein" {
  set_time_limit(120s)
  tab = open_page()
  (sunny, rich) = (cell_color(tab, 18, 14), cell_color(tab, 66, 11))
  expect sunny.0 > 150 and sunny.2 < 100
  expect rich.2 > 150 and rich.0 < 100
}
