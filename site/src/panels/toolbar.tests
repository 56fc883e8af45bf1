// The choice of upper hand.
import shading { vec2 }
import test_tabs { BrowserTab, css, open_blank_tab, wait }
import ../helpers/page { drag, has_played, open_page, open_rock, run_until, upper_hand_shown }

with test_tabs

// The books, and then the plots' accounts.
fn figures_shown(tab: BrowserTab) -> List<Text> {
  wait(300ms)
  ["Notes and books", "Plots"].flat_map(panel => {
    tab.click(panel)
    tab.texts(css(".books dd"))
  })
}

test "a change that's undone while paused moves no goods, and leaves one mark on the chart" {
  set_time_limit(480s)
  tab = open_rock("Two passes")
  run_until(tab, 3000)
  drag(tab, "Plot", vec2(40, 10), vec2(48, 18))
  before = figures_shown(tab)
  expect before.size == 8 + 12 and tab.count(css(".mark")) == 0
  for choice in ["Sugar sellers", "Neither"] {
    tab.click(choice)
    expect upper_hand_shown(tab) == choice and figures_shown(tab) == before
  }

  run_until(tab, 4680)
  expect tab.texts(css(".plot dd"))[4..6] == ["998,289 sugar", "808,675 minerals"]

  // The axis starts at 48, and has 216 across for 4,680 rounds.
  expect tab.count(css(".mark")) == 1 and tab.attribute(css(".mark"), "x1") == "186.5"
  expect tab.texts(css(".mark-key")) == ["Brush or change of upper hand"]
}

test "Start over keeps the upper hand, another rock puts it back, and neither leaves a mark" {
  set_time_limit(480s)
  tab = open_rock("Two passes")
  drag(tab, "Plot", vec2(40, 10), vec2(48, 18))
  tab.click("Mineral sellers")
  wait(400ms)
  expect tab.count(css(".mark")) == 1

  tab.click("Start over")
  run_until(tab, 300)
  expect upper_hand_shown(tab) == "Mineral sellers"
  expect tab.count(css(".chart")) == 1 and tab.count(css(".mark")) == 0
  expect has_played(tab, :two_passes, :mineral_sellers, 300)
  expect not has_played(tab, :two_passes, :neither, 300)

  tab.type("Rock", "Maze")
  tab.click("Change rock")
  tab.click("Pause")
  drag(tab, "Plot", vec2(40, 10), vec2(48, 18))
  run_until(tab, 300)
  expect upper_hand_shown(tab) == "Neither"
  expect tab.count(css(".chart")) == 1 and tab.count(css(".mark")) == 0
  expect has_played(tab, :maze, :neither, 300)
}

test "the page opens with Neither, and the keyboard alone can change it" {
  tab = open_blank_tab()
  tab.visit("/")
  expect tab.texts(css("#upper-hand, .upper-hand button"))
    == ["Upper hand", "Neither", "Sugar sellers", "Mineral sellers"]
  expect upper_hand_shown(tab) == "Neither"

  tab.focus("Plot")
  for key in ["tab", "tab", "tab"] { tab.press(key) }

  expect upper_hand_shown(tab) == "Neither"
  tab.press("enter")
  expect upper_hand_shown(tab) == "Mineral sellers"
  tab.press("shift+tab")
  tab.press("space")
  expect upper_hand_shown(tab) == "Sugar sellers"
}

test "the setting is in sight on both tabs, and a finger can change it" {
  set_time_limit(480s)
  (width, height) = each((1280, 760), (390, 800))
  tab = open_page(width, height)
  for (panel, choice) in [("Plots", "Sugar sellers"), ("Notes and books", "Mineral sellers")] {
    tab.click(panel)
    box = tab.bounding_box(css(".upper-hand"))
    expect 0.0 <= box.x and box.x + box.width <= F64(width)
    expect 0.0 <= box.y and box.y + box.height <= F64(height)
    tab.tap(choice)
    expect upper_hand_shown(tab) == choice
  }
}
