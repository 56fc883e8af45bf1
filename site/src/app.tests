import shading { vec2 }
import test_tabs { open_blank_tab, wait }
import ./helpers/page { colors_along, drag, is_crack, open_page, redraw }

with test_tabs

test "the world outlasts the loss of the GPU" {
  set_time_limit(480s)
  tab = open_page()
  drag(tab, "Crack", vec2(33, 40), vec2(33, 50))
  wait(50ms)
  tab.lose_gpu()
  wait(2500ms)
  redraw(tab)
  expect colors_along(tab, vec2(32, 45), vec2(34, 45)).any(is_crack)
}

test "a browser with no GPU is told so" {
  tab = open_blank_tab()
  tab.visit("/")
  wait(100ms)
  expect tab.is_visible("This page needs a browser that has WebGPU.")
}
