// Starting over, and choosing another rock.
import shading { vec2 }
import test_tabs { css, wait }
import ../page { drag, open_rock, round_shown, run_until }

with test_tabs

test "Start over leaves a paused rock paused at round 0, and a running one running" {
  set_time_limit(480s)
  tab = open_rock("Far shores")
  run_until(tab, 137)
  tab.click("Sugar sellers")
  drag(tab, "Plot", vec2(8, 14), vec2(20, 41))
  tab.click("Start over")
  wait(5s)
  expect round_shown(tab) == 0 and tab.is_visible("Play")

  run_until(tab, 6720)
  expect tab.texts(css(".health span:last-child")) == ["Well-being 5,523,943"]

  tab.click("Play")
  tab.click("Start over")
  wait(1s)
  expect 0 < round_shown(tab) < 100 and tab.is_visible("Pause")
}
