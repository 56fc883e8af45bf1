// Starting over, and choosing another rock.
import shading { vec2 }
import test_tabs { BrowserTab, css, wait }
import ../page { drag, open_rock, round_shown, run_until }

with test_tabs

test "Start over leaves a paused rock paused at round 0, and a running one running" {
  set_time_limit(480s)
  tab = open_rock("Far shores")
  run_until(tab, 137)
  tab.click("Sugar sellers")
  drag(tab, "Plot", vec2(8, 14), vec2(20, 41))
  tab.click("Start over")
  wait(5s)
  expect round_shown(tab) == 0 and tab.is_visible("Play")

  run_until(tab, 6720)
  expect tab.texts(css(".health span:last-child")) == ["Well-being 5,523,943"]

  tab.click("Play")
  tab.click("Start over")
  wait(1s)
  expect 0 < round_shown(tab) < 100 and tab.is_visible("Pause")
}

// The name of each button that shows, so that one that's added later is tried too.
fn buttons_shown(tab: BrowserTab) -> List<Text> {
  icons = List.filled_by(
    tab.count(css(".buttons button")),
    k => tab.name_of(css(".buttons button:nth-of-type({k + 1})")),
  )

  icons + tab.texts(css(".toolbar button, .notes button"))
}

test "no button but those that play or pause ever starts or stops time" {
  set_time_limit(480s)
  tab = open_rock("Maze")
  is_paused = each(true, false)
  if not is_paused { tab.click("Play") }
  drag(tab, "Plot", vec2(8, 14), vec2(20, 41))
  wait(100ms)
  names = buttons_shown(tab).filter(name => name is not "Play" | "Pause" | "Play one round")
  expect names.has("Start over") and names.has("Count from now")
  for name in names {
    tab.click("Plots")
    tab.click(if name == "Remove" { "Remove plot A" } else { name })
    tab.press("escape")
    expect (name, tab.is_visible("Play")) == (name, is_paused)
  }
}

test "a stray key in the list of rocks only asks, and Escape or Enter keeps the rock" {
  set_time_limit(480s)
  tab = open_rock("Two passes")
  run_until(tab, 3000)
  drag(tab, "Plot", vec2(40, 10), vec2(48, 18))
  wait(100ms)
  accounts = tab.texts(css(".plot"))
  for answer in ["escape", "enter"] {
    tab.press_in("Rock", "down")
    expect tab.count(css("dialog"), showing: "Change to Sealed wall?") == 1
    expect tab.has_text(css("dialog"), "painting, cracks, plots and chart will be lost")
    expect tab.texts(css("dialog button")) == ["Keep this rock", "Change rock"]
    expect tab.is_focused("Keep this rock") and round_shown(tab) == 3000

    tab.press(answer)
    expect tab.count(css("dialog")) == 0 and tab.value("Rock") == "two_passes"
    expect tab.is_focused("Rock") and tab.is_visible("Play")
    expect round_shown(tab) == 3000 and tab.texts(css(".plot")) == accounts
  }

  run_until(tab, 4680)
  expect tab.texts(css(".plot dd"))[4..6] == ["998,289 sugar", "808,675 minerals"]
}

test "Change rock opens the other rock, and nothing is asked when there's no work to lose" {
  set_time_limit(480s)
  tab = open_rock("Maze")
  drag(tab, "Crack", vec2(10, 30), vec2(25, 30))
  tab.click("Sugar sellers")
  tab.type("Rock", "Far shores")
  expect tab.count(css("dialog"), showing: "Change to Far shores?") == 1
  tab.click("Change rock")
  expect tab.value("Rock") == "far_shores" and 0 < round_shown(tab) < 30
  expect tab.texts(css(".upper-hand [aria-pressed=true]")) == ["Neither"]

  drag(tab, "Snail", vec2(40, 30), vec2(40, 30))
  tab.click("Mineral sellers")
  tab.type("Rock", "Lone vein")
  expect tab.count(css("dialog")) == 0 and tab.has_text(css(".question"), "Minerals are scarce")

  drag(tab, "Sunlight", vec2(30, 30), vec2(35, 30))
  tab.click("Start over")
  expect tab.count(css("dialog")) == 0
  tab.type("Rock", "Maze")
  expect tab.count(css("dialog")) == 0 and tab.has_text(css(".question"), "No cell can see past")
}
