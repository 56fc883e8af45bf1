// How style.css lays the page out in windows of each size.
import shading { vec2 }
import test_tabs { BrowserTab, css, open_blank_tab }
import ./helpers/page { canvas, color_at, drag, open_page, open_rock, redraw, run_until, touch }

with test_tabs

test "the page fits a window that's 320 pixels wide" {
  tab = open_blank_tab()
  tab.resize(320, 640)
  tab.visit("/")
  expect not tab.overflows_horizontally(css("html"))
}

test "every control is within the window's width, from a small phone's to a laptop's" {
  set_time_limit(480s)
  tab = open_blank_tab()
  tab.visit("/")

  // The notes move beside the rock at 833.
  for width in 320..1400 by 27 {
    tab.resize(width, 640)
    for box in tab.bounding_boxes(css("button, select")) {
      expect 0.0 <= box.x and box.x + box.width <= F64(width)
    }
  }
}

// How tall the rock is drawn, or 0 unless all of it is in the window.
fn rock_height(tab: BrowserTab, width: Int, height: Int) -> F64 {
  box = tab.bounding_box(canvas)
  is_in_sight = 0.0 <= box.x
    and box.x + box.width <= F64(width)
    and 0.0 <= box.y
    and box.y + box.height <= F64(height)
  if is_in_sight { min(box.height, box.width * 55.0 / 88.0) } else { 0.0 }
}

test "on a phone held sideways, the rock is large enough to paint, and paint lands under a finger" {
  set_time_limit(480s)
  (width, height, least) =
    each((844, 340, 227.0), (844, 390, 260.0), (932, 430, 287.0), (568, 320, 214.0))
  tab = open_page(width, height, is_phone: true)
  tab.type("Rock", "Bare rock")
  tab.tap("Pause")
  touch(tab, vec2(70, 44))
  expect rock_height(tab, width, height) >= least

  // Sunlight reaches 4.6 cells.
  redraw(tab)
  colors = [vec2(0, 0), vec2(-6, 0), vec2(6, 0), vec2(0, -6), vec2(0, 6)].map(
    offset => color_at(tab, vec2(70, 44) + offset)
  )
  expect colors.map(color => color.r > color.b + 40) == [true, false, false, false, false]
}

test "in any short, wide window, the rock is two thirds as tall as the window, and all in sight" {
  set_time_limit(480s)
  tab = open_blank_tab()
  if each(true, false) { tab.add_touch_screen() }
  tab.visit("/")

  // The widths take in both ends of the range, and both sides of the notes' move at 833.
  for width in List.filled_by(17, k => 568 + 24 * k) + [833, 956] {
    for height in 320..=440 by 40 {
      tab.resize(width, height)
      expect rock_height(tab, width, height) >= F64(height) * 2.0 / 3.0
      expect not tab.overflows_horizontally(css("html"))
    }
  }
}

test "two plots and the chart fit beside the rock at 1280 by 760, and within a small phone's width" {
  set_time_limit(480s)

  // This rock has the longest question.
  tab = open_rock("Lone vein")
  uncovered = tab.bounding_box(canvas)
  drag(tab, "Plot", vec2(0, 0), vec2(88, 55))
  drag(tab, "Plot", vec2(40, 20), vec2(48, 35))
  run_until(tab, 600)
  boxes = tab.bounding_boxes(css(".chart, .plot"))
  expect boxes.size == 3 and tab.bounding_box(canvas) == uncovered
  for box in boxes {
    expect 0.0 <= box.y and box.y + box.height <= 760.0 and box.x + box.width <= 1280.0
    expect not box.overlaps(uncovered)
  }

  expect tab.bounding_box(css(".mark-key")).y == tab.bounding_box(css(".when")).y
  tab.resize(320, 640)
  expect not tab.overflows_horizontally(css("html"))
    and not tab.overflows_horizontally(css(".notes"))
}
