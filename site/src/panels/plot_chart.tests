import shading { vec2 }
import test_tabs { BrowserTab, css, wait }
import ../helpers/page { drag, open_rock, run_until }

with test_tabs

fn corners_shown(tab: BrowserTab, letter: Str) -> List<Text> {
  points = tab.attribute(css(".plot-{letter} polyline"), "points") else panic("a line has points")
  points.split(' ').list().map(corner => Text(corner))
}

test "the chart has each plot's line by each measure, and marks the viewer's strokes" {
  set_time_limit(480s)
  tab = open_rock("Two passes")
  run_until(tab, 3000)
  drag(tab, "Plot", vec2(40, 10), vec2(48, 18))
  drag(tab, "Plot", vec2(40, 39), vec2(48, 47))
  run_until(tab, 3059)
  expect tab.count(css("polyline")) == 0

  // The axes are 216 across and 122 high, and meet at (48, 132).
  run_until(tab, 3060)
  for (choice, latest, ticks, corner_of_a) in [
    ("Trade", "A 73,326, B 72,459", "0 20k 40k 60k 80k Units in per 60 rounds", "264.0,20.2"),
    ("Cells alive", "A 67, B 58", "0 20 40 60 80 Cells alive", "264.0,29.8"),
    ("Well-being", "A 2,852,474, B 3,978,315", "0 1M 2M 3M 4M Well-being", "264.0,45.0"),
  ] {
    tab.click(choice)
    expect tab.texts(css(".latest b")).join(", ") == latest
    expect tab.texts(css(".y-axis text")).join(" ") == ticks
    expect corners_shown(tab, "a") == [corner_of_a]
  }

  expect tab.texts(css(".x-axis text")) == ["0", "1,000", "2,000", "3,000", "Round"]
  expect tab.texts(css(".letter")) == ["A", "B"] and tab.count(css(".mark")) == 0

  drag(tab, "Erase", vec2(44, 28), vec2(44, 28))
  run_until(tab, 3240)
  tab.click("Count from now")
  tab.click("Trade")
  wait(100ms)
  expect tab.attribute(css(".mark"), "x1") == "252"
  expect corners_shown(tab, "b").map(corner => corner.first_bytes(3))
    == ["252", "256", "260", "264"]

  tab.click("Remove plot B")
  drag(tab, "Plot", vec2(40, 39), vec2(48, 47))
  wait(100ms)
  expect tab.texts(css(".letter")) == ["A"] and tab.count(css("polyline")) == 1

  tab.click("Start over")
  run_until(tab, 59)
  expect tab.count(css("polyline, .mark")) == 0
  run_until(tab, 60)
  expect tab.texts(css(".when")) == ["At round 60:"] and tab.count(css("polyline")) == 2
}

test "the chart's measure outlasts a look at the other tab, and Start over" {
  set_time_limit(480s)
  tab = open_rock("Two passes")
  run_until(tab, 3000)
  drag(tab, "Plot", vec2(40, 10), vec2(48, 18))
  run_until(tab, 3060)
  for control in ["Trade", "Notes and books", "Plots"] { tab.click(control) }

  expect tab.texts(css(".chart [aria-pressed=true], .latest")) == ["Trade", "A 73,326"]

  tab.click("Start over")
  wait(100ms)
  expect tab.texts(css(".chart [aria-pressed=true], .latest"))
    == ["Trade", "A plot gets a point every 60 rounds."]
}
