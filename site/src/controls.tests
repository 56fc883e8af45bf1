import shading { vec2 }
import test_tabs
import ./helpers/page { drag, has_played, letters_shown, open_rock, run_until, upper_hand_shown }

with test_tabs

test "orders that come within one frame keep a plot, or remove it, as they would one by one" {
  set_time_limit(480s)
  tab = open_rock("Maze")
  drag(tab, "Plot", vec2(20, 10), vec2(70, 40))
  tab.click("Start over")
  expect letters_shown(tab) == "A"

  tab.type("Rock", "Far shores")
  tab.click("Change rock")
  tab.type("Rock", "Maze")
  tab.click("Start over")
  expect letters_shown(tab) == ""
}

test "a setting and a rock that are chosen within one frame act as they would one by one" {
  set_time_limit(480s)
  tab = open_rock("Maze")
  tab.click("Mineral sellers")
  tab.type("Rock", "Far shores")
  tab.click("Sugar sellers")
  tab.click("Pause")
  run_until(tab, 300)
  expect upper_hand_shown(tab) == "Sugar sellers"
    and has_played(tab, :far_shores, :sugar_sellers, 300)

  tab.click("Mineral sellers")
  tab.type("Rock", "Maze")
  tab.click("Start over")
  tab.click("Pause")
  run_until(tab, 300)
  expect upper_hand_shown(tab) == "Neither" and has_played(tab, :maze, :neither, 300)
}
