import shading { vec2 }
import test_tabs { css, open_blank_tab }
import ./helpers/page { canvas, drag, open_page, open_rock, round_shown, tool_shown }

with test_tabs

test "no shortcut does anything while the page asks about changing the rock" {
  set_time_limit(480s)
  tab = open_rock("Maze")
  drag(tab, "Crack", vec2(10, 30), vec2(25, 30))
  tab.press_in("Rock", "down")
  for key in ["p", ".", "4", "f", "?"] {
    tab.press(key)
    expect tab.count(css("dialog")) == 1
    expect tab.count(css("dialog"), showing: "Change to Lone vein?") == 1
  }

  tab.press("escape")
  expect tab.count(css("dialog")) == 0 and tab.value("Rock") == "maze"
  expect round_shown(tab) == 0 and tab.is_visible("Play")
  expect tool_shown(tab) == "Crack"
  expect tab.attribute("Fast forward", "aria-pressed") == "false"
}

test "F hurries time after a rock has been chosen, and doesn't wipe what a finger has painted" {
  set_time_limit(480s)
  tab = open_page()
  tab.focus("Rock")
  tab.type("Rock", "Bare rock")
  tab.finger_down(canvas, 200.0, 200.0)
  tab.finger_move(canvas, 200.0, 400.0)
  tab.finger_up()
  tab.press("f")
  expect tab.value("Rock") == "bare_rock"
  expect tab.attribute("Fast forward", "aria-pressed") == "true"
}

// What the controls show after each shortcut in turn, starting with the focus in one of them.
fn effects_of_shortcuts(focused: Str) -> List<Text> {
  tab = open_blank_tab()
  tab.visit("/")
  tab.press("5")
  tab.focus(focused)
  var shown = List<Text>()
  for command in commands {
    tab.press(command.keys)
    tool = tool_shown(tab)
    counts = ["[aria-label=Pause]", ".buttons [aria-pressed=true]", "dialog"].map(
      selector => tab.count(css(selector))
    )
    shown.push("{tab.value("Rock")} {tool} {counts.map(count => "{count}").join(" ")}")
  }

  tab.close()
  shown
}

test "each shortcut does the same whichever control has the focus" {
  set_time_limit(480s)
  expected = effects_of_shortcuts(canvas)
  expect expected.last() == "hillside Plot 0 1 1"
  for control in ["Rock", "Start over", "Crack", "Sugar sellers", "Pick up the lens"] {
    expect effects_of_shortcuts(control) == expected
  }
}
