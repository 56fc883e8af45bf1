import shading { vec2 }
import test_tabs { css, open_blank_tab, wait }
import ./page { Color, cell_color, color_at, colors_along, drag, open_page, point_at, redraw }

with test_tabs

fn is_crack(color: Color) -> Bool { color.brightness() < 40 }
fn is_crystal(color: Color) -> Bool { color.r > 150 and color.b > 200 }

test "the first screen has warm cells in the sun, cool ones by a vein, crystals and a crack" {
  set_time_limit(120s)
  tab = open_page()
  redraw(tab)
  (sunny, rich) = (cell_color(tab, vec2(28, 24)), cell_color(tab, vec2(62, 12)))
  expect sunny.r > 150 and sunny.r > sunny.b + 60
  expect rich.b > rich.r + 60
  expect colors_along(tab, vec2(66.5, 9), vec2(69.5, 9)).any(is_crystal)
  expect colors_along(tab, vec2(47, 17), vec2(49, 17)).any(is_crack)
}

test "each tool paints where it's dragged, on a wide screen and on a phone" {
  set_time_limit(240s)
  (width, height) = each((1100, 640), (430, 900))
  tab = open_page(width, height)
  redraw(tab)
  shaded = cell_color(tab, vec2(57, 27))
  tab.set_gpu_drawing(false)
  drag(tab, "Sunlight", vec2(55, 27), vec2(59, 27))
  drag(tab, "Vein", vec2(28, 7), vec2(36, 7))
  drag(tab, "Crack", vec2(33, 40), vec2(33, 50))
  drag(tab, "Erase", vec2(48, 16), vec2(48, 18))
  redraw(tab)
  expect cell_color(tab, vec2(57, 27)).brightness() > shaded.brightness() + 80
  expect colors_along(tab, vec2(30, 7), vec2(34, 7)).any(is_crystal)
  expect colors_along(tab, vec2(32, 45), vec2(34, 45)).any(is_crack)
  expect not colors_along(tab, vec2(47, 17), vec2(49, 17)).any(is_crack)
}

test "a browser with no GPU is told so" {
  tab = open_blank_tab()
  tab.visit("/")
  wait(100ms)
  expect tab.is_visible("This page needs a browser that has WebGPU.")
}
