import shading { vec2 }
import test_tabs { css }
import ./helpers/page { drag, open_rock, round_shown }

with test_tabs

test "no shortcut does anything while the page asks about changing the rock" {
  set_time_limit(480s)
  tab = open_rock("Maze")
  drag(tab, "Crack", vec2(10, 30), vec2(25, 30))
  tab.press_in("Rock", "down")
  for key in ["p", ".", "4", "f", "?"] {
    tab.press(key)
    expect tab.count(css("dialog")) == 1
    expect tab.count(css("dialog"), showing: "Change to Lone vein?") == 1
  }

  tab.press("escape")
  expect tab.count(css("dialog")) == 0 and tab.value("Rock") == "maze"
  expect round_shown(tab) == 0 and tab.is_visible("Play")
  expect tab.texts(css(".tools [aria-pressed=true]")) == ["Crack"]
  expect tab.attribute("Fast forward", "aria-pressed") == "false"
}
