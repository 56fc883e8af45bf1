import test_tabs { css }
import ../helpers/page { canvas, letters_shown, open_rock }

with test_tabs

test "the books and the lens's card are one click or key away from the plots" {
  set_time_limit(480s)
  tab = open_rock("Maze")
  tab.click("Plots")
  tab.click("Pick up the Plot tool")
  tab.click("Notes and books")
  expect tab.has_text(css(".notes"), "Made by trade")

  tab.finger_down(canvas, 200.0, 200.0)
  tab.finger_move(canvas, 300.0, 300.0)
  tab.finger_up()
  expect letters_shown(tab) == "A" and tab.count(css(".cell")) == 0
  tab.press("6")
  expect letters_shown(tab) == "" and tab.count(css(".cell")) == 1
  tab.press("7")
  expect letters_shown(tab) == "A"
}
