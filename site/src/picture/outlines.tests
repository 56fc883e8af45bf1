// Plots, as the picture shows them.
import shading { vec2 }
import test_tabs { BrowserTab }
import ../helpers/page { Color, color_at, colors_along, drag, open_page, point_at, redraw }
import ../viewport { Viewport }

with test_tabs

fn is_pink(color: Color) -> Bool { color.r > 220 and color.b > 190 and color.g < 165 }
fn is_white(color: Color) -> Bool { min(color.r, min(color.g, color.b)) > 205 }
fn is_mint(color: Color) -> Bool { color.g > 220 and color.r < 150 and 150 < color.b < 205 }

// The letters of the plots whose colors are on a short line.
fn inks_along(tab: BrowserTab, from: Vec2, to: Vec2) -> Text {
  colors = colors_along(tab, from, to)
  seen = [("A", colors.any(is_pink)), ("B", colors.any(is_white)), ("C", colors.any(is_mint))]
  seen.filter(ink => ink.1).map(ink => ink.0).join("")
}

fn inks_at(tab: BrowserTab, x: F32, y: F32) -> Text {
  inks_along(tab, vec2(x, y) - 0.4, vec2(x, y) + 0.4)
}

test "plots are outlined where they're dragged, in their own colors, whichever tool is held" {
  set_time_limit(480s)
  (width, height, held) = each((1100, 640, "Lens"), (430, 900, "Sunlight"))
  tab = open_page(width, height)
  tab.type("Rock", "Bare rock")
  drag(tab, "Plot", vec2(10, 10), vec2(24, 20))
  drag(tab, "Plot", vec2(75, 45), vec2(60, 10))
  drag(tab, "Plot", vec2(60, 45), vec2(70, 30))
  drag(tab, "Erase", vec2(24, 10), vec2(24, 20))
  tab.click(held)
  redraw(tab)
  expect [inks_at(tab, 24, 15), inks_at(tab, 75, 20), inks_at(tab, 70, 38), inks_at(tab, 17, 15)]
    == ["A", "B", "C", ""]

  // Neither hides the other where they share an edge.
  expect inks_along(tab, vec2(60.13, 36), vec2(60.13, 42)) == "BC"

  // A tag is above its plot's corner, and upright on a phone too. The probes are at the back of
  // the C, the waist of the B, and the top of all three.
  viewport = Viewport(F32(width), F32(height))
  probes = [vec2(-0.8, 0), vec2(0, -0.05), vec2(0, -0.77)].map(probe => viewport.upright(probe))
  for (letter, corner, inked) in [
    ("A", vec2(10, 10), [false, false, true]),
    ("B", vec2(60, 10), [false, true, true]),
    ("C", vec2(60, 30), [true, false, true]),
  ] {
    middle = corner + viewport.upright(vec2(1.6, -1.6))
    expect inks_along(tab, middle + vec2(1.2, -0.2), middle + vec2(1.2, 0.2)) == letter
    expect probes.map(probe => color_at(tab, middle + probe).brightness() < 330) == inked
  }
}

test "a plot shows as dashes while it's dragged, and the lens magnifies its outline" {
  set_time_limit(480s)
  tab = open_page()
  tab.type("Rock", "Bare rock")
  tab.click("Plot")
  point_at(tab, vec2(20, 20))
  tab.pointer_down()
  point_at(tab, vec2(41, 45))
  redraw(tab)
  dashes = colors_along(tab, vec2(40.87, 25), vec2(40.87, 31))
  expect dashes.any(is_white) and not dashes.all(is_white)

  // The lens is at (40, 35), and magnifies 3.6 times.
  tab.pointer_up()
  tab.click("Lens")
  redraw(tab)
  expect [inks_at(tab, 41, 22), inks_at(tab, 41, 35), inks_at(tab, 43.2, 35)] == ["A", "", "A"]
}
