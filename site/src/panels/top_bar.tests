// The controls for time, starting over, and choosing another rock.
import random
import shading { vec2 }
import test_tabs { BrowserTab, css, open_tab, wait }
import ../helpers/page {
  canvas, colors_along, drag, is_crack, is_crystal, open_page, open_rock, point_at, redraw,
  round_shown, run_until, tool_shown, upper_hand_shown,
}
import ../scenes { Scene }

with test_tabs

// The rounds that are played in a second.
fn pace(tab: BrowserTab) -> Int {
  before = round_shown(tab)
  wait(1700ms)
  (round_shown(tab) - before) / 2
}

test "time can be hurried, paused and stepped" {
  set_time_limit(480s)
  tab = open_page()
  expect 52 <= pace(tab) <= 68
  tab.click("Fast forward")
  expect 208 <= pace(tab) <= 272
  tab.click("Pause")
  expect pace(tab) == 0

  before = round_shown(tab)
  tab.click("Play one round")
  expect round_shown(tab) == before + 1
  tab.click("Start over")
  expect round_shown(tab) == 0
}

test "Start over leaves a paused rock paused at round 0, and a running one running" {
  set_time_limit(480s)
  tab = open_rock("Far shores")
  run_until(tab, 137)
  tab.click("Sugar sellers")
  drag(tab, "Plot", vec2(8, 14), vec2(20, 41))
  tab.click("Start over")
  wait(5s)
  expect round_shown(tab) == 0 and tab.is_visible("Play")

  run_until(tab, 6720)
  expect tab.texts(css(".health span:last-child")) == ["Well-being 5,523,943"]

  tab.click("Play")
  tab.click("Start over")
  wait(1s)
  expect 0 < round_shown(tab) < 100 and tab.is_visible("Pause")
}

// The name of each button that shows, so that one that's added later is tried too.
fn buttons_shown(tab: BrowserTab) -> List<Text> {
  icons = List.filled_by(
    tab.count(css(".buttons button")),
    k => tab.name_of(css(".buttons button:nth-of-type({k + 1})")),
  )

  icons + tab.texts(css(".toolbar button, .notes button"))
}

test "no button but those that play or pause ever starts or stops time" {
  set_time_limit(480s)
  tab = open_rock("Maze")
  is_paused = each(true, false)
  if not is_paused { tab.click("Play") }
  drag(tab, "Plot", vec2(8, 14), vec2(20, 41))
  wait(100ms)
  names = buttons_shown(tab).filter(name => name is not "Play" | "Pause" | "Play one round")
  expect names.has("Start over") and names.has("Count from now")
  for name in names {
    tab.click("Plots")
    tab.click(if name == "Remove" { "Remove plot A" } else { name })
    tab.press("escape")
    expect (name, tab.is_visible("Play")) == (name, is_paused)
  }
}

test "choosing another rock replaces the picture and the question" {
  set_time_limit(480s)
  tab = open_page()
  tab.type("Rock", "Sealed wall")
  redraw(tab)
  expect tab.texts(css(".question"))
    == ["Each side has a glut of one good. Erase a little of the wall. Who gains?"]
  expect colors_along(tab, vec2(44, 47), vec2(46, 47)).any(is_crack)
  expect not colors_along(tab, vec2(66.5, 9), vec2(69.5, 9)).any(is_crystal)
}

// The rock, the upper hand and whether it's paused.
fn settings_shown(tab: BrowserTab) -> (Text, Text, Bool) {
  (tab.value("Rock"), upper_hand_shown(tab), tab.is_visible("Play"))
}

test "a stray key in the list of rocks only asks, and Escape or Enter keeps the rock" {
  set_time_limit(480s)
  tab = open_rock("Two passes")
  run_until(tab, 3000)
  drag(tab, "Plot", vec2(40, 10), vec2(48, 18))
  wait(100ms)
  accounts = tab.texts(css(".plot"))
  for answer in ["escape", "enter"] {
    tab.press_in("Rock", "down")
    expect tab.count(css("dialog"), showing: "Change to Sealed wall?") == 1
    expect tab.has_text(css("dialog"), "painting, cracks, plots and chart will be lost")
    expect tab.texts(css("dialog button")) == ["Keep this rock", "Change rock"]
    expect tab.is_focused("Keep this rock") and round_shown(tab) == 3000

    tab.press(answer)
    expect tab.count(css("dialog")) == 0 and tab.value("Rock") == "two_passes"
    expect tab.is_focused("Rock") and tab.is_visible("Play")
    expect round_shown(tab) == 3000 and tab.texts(css(".plot")) == accounts
  }

  run_until(tab, 4680)
  expect tab.texts(css(".plot dd"))[4..6] == ["998,289 sugar", "808,675 minerals"]
}

test "a rock runs on while the page asks, and keeps its crack, setting and half-laid plot" {
  set_time_limit(480s)
  tab = open_rock("Two passes")
  drag(tab, "Crack", vec2(33, 40), vec2(33, 50))
  tab.click("Sugar sellers")
  tab.click("Play")
  tab.click("Plot")
  point_at(tab, vec2(20, 20))
  tab.press_in(canvas, "enter")
  tab.click("Notes and books")
  tab.press_in("Rock", "down")
  tab.press("up")
  asked_at = round_shown(tab)
  wait(1s)
  expect tab.is_focused("Keep this rock") and round_shown(tab) > asked_at + 50

  tab.press("escape")
  expect settings_shown(tab) == ("two_passes", "Sugar sellers", false)
  for key in ["right", "right", "down", "down", "enter"] { tab.press_in(canvas, key) }

  tab.set_frame_rate(60)
  wait(100ms)
  redraw(tab)
  expect tab.count(css(".plot")) == 1 and tab.count(css(".mark")) > 0
  expect colors_along(tab, vec2(32, 45), vec2(34, 45)).any(is_crack)
}

test "a finger that's lifted while the page asks doesn't stop the next one from laying a plot" {
  set_time_limit(480s)
  tab = open_rock("Maze")
  tab.finger_down(canvas, 200.0, 200.0)
  tab.press_in("Rock", "down")
  tab.finger_up()
  tab.tap("Keep this rock")
  tab.tap("Plot")
  tab.finger_down(canvas, 200.0, 200.0, finger: 2)
  tab.finger_move(canvas, 300.0, 300.0, finger: 2)
  tab.finger_up(finger: 2)
  wait(100ms)
  expect tab.count(css(".plot")) == 1
}

test "Change rock opens the other rock, and nothing is asked when there's no work to lose" {
  set_time_limit(480s)
  tab = open_rock("Maze")
  drag(tab, "Crack", vec2(10, 30), vec2(25, 30))
  tab.click("Sugar sellers")
  tab.type("Rock", "Far shores")
  expect tab.count(css("dialog"), showing: "Change to Far shores?") == 1
  tab.click("Change rock")
  expect tab.value("Rock") == "far_shores" and 0 < round_shown(tab) < 30
  expect upper_hand_shown(tab) == "Neither"

  drag(tab, "Snail", vec2(40, 30), vec2(40, 30))
  tab.click("Mineral sellers")
  tab.type("Rock", "Lone vein")
  expect tab.count(css("dialog")) == 0 and tab.has_text(css(".question"), "Minerals are scarce")

  drag(tab, "Sunlight", vec2(30, 30), vec2(35, 30))
  tab.click("Start over")
  expect tab.count(css("dialog")) == 0
  tab.type("Rock", "Maze")
  expect tab.count(css("dialog")) == 0 and tab.has_text(css(".question"), "No cell can see past")
}

test "choosing the rock that's already showing does nothing" {
  tab = open_tab("/")
  tab.click("Sugar sellers")
  tab.click("Pause")
  tab.fire_event("Rock", "change")
  expect settings_shown(tab) == ("hillside", "Sugar sellers", true)
}

test "Fast forward and the tool in hand outlast Start over and another rock" {
  set_time_limit(480s)
  tab = open_rock("Maze")
  tab.click("Fast forward")
  tab.click("Vein")
  tab.click("Start over")
  wait(100ms)
  expect tab.attribute("Fast forward", "aria-pressed") == "true"
  expect tool_shown(tab) == "Vein"

  tab.type("Rock", "Far shores")
  wait(1s)
  expect tab.attribute("Fast forward", "aria-pressed") == "true"
  expect tool_shown(tab) == "Vein"

  // The figures lag by up to a quarter of a second, so this stops the rock to let them catch up.
  tab.click("Pause")
  expect tab.value("Rock") == "far_shores" and round_shown(tab) > 200
}

// What the viewer would lose with the rock, going by what they've done.
data Work { is_painted: Bool = false, plots: Int = 0 }

type Deed =
  | drag_brush
  | tap_brush_by_key
  | touch_brush
  | use_snail_or_lens
  | lay_plot
  | tap_plot
  | drag_plot_off_boulder
  | remove_plots
  | start_over
  | change_setting
  | wait_for_frame

fn carry_out(tab: BrowserTab, deed: Deed, edit work: Work, edit dice: random.Rng) {
  brush = ["Sunlight", "Vein", "Crack", "Erase"][dice.below(4)]
  (from, to) = (vec2(30, 20), vec2(40, 30))
  match deed {
    :drag_brush => drag(tab, brush, from, to)
    :tap_brush_by_key => {
      tab.click(brush)
      tab.press_in(canvas, "enter")
    }
    :touch_brush => {
      tab.click(brush)
      tab.tap(canvas)
    }
    :use_snail_or_lens => drag(tab, ["Snail", "Lens"][dice.below(2)], from, to)
    :lay_plot => drag(tab, "Plot", from, to)
    :tap_plot => drag(tab, "Plot", from, from)
    :drag_plot_off_boulder => drag(tab, "Plot", vec2(0.1, 0.1), vec2(2, 2))
    :remove_plots => {
      tab.click("Plots")
      wait(100ms)
      for letter in tab.texts(css(".plot h2")) { tab.click("Remove plot {letter}") }
    }
    :start_over => tab.click("Start over")
    :change_setting =>
      tab.click(["Mineral sellers", "Make it rain", "Play one round"][dice.below(3)])
    :wait_for_frame => wait(100ms)
  }

  match deed {
    :drag_brush | :tap_brush_by_key | :touch_brush => work.is_painted = true
    :lay_plot => work.plots = min(work.plots + 1, 3)
    :remove_plots => work.plots = 0
    :start_over => work.is_painted = false
    else => {}
  }
}

// No frame comes between two steps unless the test waits, so some deeds are still only orders when
// the rock is chosen.
test "whatever the viewer has done, choosing a rock asks just when there's work to lose" {
  set_time_limit(480s)
  var dice = random.new(each(1, 2)), work = Work {}
  tab = open_rock("Bare rock", 900, 600)
  for _ in 0..30 {
    for _ in 0..=dice.below(3) {
      carry_out(tab, Deed.all[dice.below(Deed.all.size)], edit work, edit dice)
    }

    before = settings_shown(tab)
    chosen = Scene.all.filter(scene => scene.name != before.0)[dice.below(6)]
    tab.type("Rock", chosen.title)
    has_work = work.is_painted or work.plots > 0
    expect (tab.count(css("dialog"), showing: "Change to {chosen.title}?") == 1) == has_work
    if has_work and dice.below(3) == 0 {
      tab.click("Keep this rock")
      expect settings_shown(tab) == before
      tab.click("Plots")
      wait(100ms)
      expect tab.count(css(".plot")) == work.plots
    } else {
      if has_work { tab.click("Change rock") }
      expect settings_shown(tab) == (chosen.name, "Neither", false)
      work = Work {}
    }
  }
}
