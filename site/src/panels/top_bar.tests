// Starting over, and choosing another rock.
import shading { vec2 }
import test_tabs { BrowserTab, css, wait }
import ../page { drag, open_rock, round_shown, run_until }

with test_tabs

test "Start over leaves a paused rock paused at round 0, and a running one running" {
  set_time_limit(480s)
  tab = open_rock("Far shores")
  run_until(tab, 137)
  tab.click("Sugar sellers")
  drag(tab, "Plot", vec2(8, 14), vec2(20, 41))
  tab.click("Start over")
  wait(5s)
  expect round_shown(tab) == 0 and tab.is_visible("Play")

  run_until(tab, 6720)
  expect tab.texts(css(".health span:last-child")) == ["Well-being 5,523,943"]

  tab.click("Play")
  tab.click("Start over")
  wait(1s)
  expect 0 < round_shown(tab) < 100 and tab.is_visible("Pause")
}

// The name of each button that shows, so that one that's added later is tried too.
fn buttons_shown(tab: BrowserTab) -> List<Text> {
  icons = List.filled_by(
    tab.count(css(".buttons button")),
    k => tab.name_of(css(".buttons button:nth-of-type({k + 1})")),
  )

  icons + tab.texts(css(".toolbar button, .notes button"))
}

test "no button but those that play or pause ever starts or stops time" {
  set_time_limit(480s)
  tab = open_rock("Maze")
  is_paused = each(true, false)
  if not is_paused { tab.click("Play") }
  drag(tab, "Plot", vec2(8, 14), vec2(20, 41))
  wait(100ms)
  names = buttons_shown(tab).filter(name => name is not "Play" | "Pause" | "Play one round")
  expect names.has("Start over") and names.has("Count from now")
  for name in names {
    tab.click("Plots")
    tab.click(if name == "Remove" { "Remove plot A" } else { name })
    tab.press("escape")
    expect (name, tab.is_visible("Play")) == (name, is_paused)
  }
}
