import shading { Vec2, vec2 }
import test_tabs { BrowserTab, css, wait }
import ../helpers/page { canvas, drag, open_rock, point_at, round_shown, run_until }
import ../lattice

with test_tabs

// The six lines of a plot's accounts, each as "sugar / minerals".
fn lines_shown(tab: BrowserTab, letter: Str) -> List<Text> {
  (sugar, minerals) =
    (tab.texts(css(".plot-{letter} dd.sugar")), tab.texts(css(".plot-{letter} dd.minerals")))
  List.filled_by(
    sugar.size,
    k => "{sugar[k].replace(" sugar", "")} / {minerals[k].replace(" minerals", "")}",
  )
}

fn letters_shown(tab: BrowserTab) -> Text {
  wait(100ms)
  tab.texts(css(".plot h2")).join("")
}

test "a plot's card shows its accounts, until they're counted from now or the rock starts over" {
  set_time_limit(480s)
  tab = open_rock("Far shores")
  run_until(tab, 3000)
  drag(tab, "Plot", vec2(52, 55), vec2(36, 0))
  run_until(tab, 3600)
  expect tab.texts(css(".plot dt"))
    == ["Held at start", "Gathered", "Came in", "Went out", "Eaten or lost", "Held now"]
  expect lines_shown(tab, "a") == [
    "417,885 / 311,147",
    "24,300 / 24,300",
    "949,018 / 738,243",
    "448,098 / 332,138",
    "451,825 / 345,651",
    "491,280 / 395,901",
  ]
  expect tab.texts(css(".health span")) == ["622 of 882 cells alive", "Well-being 611,306"]
  expect tab.texts(css(".since")) == ["Counts from round 3,000"]

  tab.click("Count from now")
  wait(100ms)
  (held, zero) = ("491,280 / 395,901", "0 / 0")
  expect lines_shown(tab, "a") == [held, zero, zero, zero, zero, held]
  expect tab.texts(css(".since")) == ["Counts from round 3,600"]

  tab.click("Start over")
  expect round_shown(tab) == 0 and lines_shown(tab, "a") == [zero, zero, zero, zero, zero, zero]
  expect tab.texts(css(".since")) == ["Counts from round 0"]
  expect tab.texts(css(".health span")) == ["0 of 882 cells alive", "Well-being 0"]

  tab.type("Rock", "Maze")
  tab.click("Change rock")
  expect letters_shown(tab) == "" and tab.has_text(css(".plots"), "There are no plots yet.")
}

test "a tap lays nothing, a fourth plot brings a message, and Remove frees a letter" {
  set_time_limit(480s)
  tab = open_rock("Maze")
  drag(tab, "Plot", vec2(30, 30), vec2(30, 30))
  drag(tab, "Plot", vec2(0.1, 0.1), vec2(2, 2))
  expect letters_shown(tab) == ""

  for x in [F32(10), 30, 50] { drag(tab, "Plot", vec2(x, 20), vec2(x + 10, 30)) }

  expect letters_shown(tab) == "ABC" and tab.count(css(".toast")) == 0
  run_until(tab, 5)
  before = tab.texts(css(".plot"))
  drag(tab, "Plot", vec2(20, 10), vec2(70, 40))
  expect letters_shown(tab) == "ABC" and tab.texts(css(".plot")) == before
  expect tab.has_text(css(".toast"), "There's room for three plots.")

  tab.click("Remove plot B")
  expect letters_shown(tab) == "AC"
  drag(tab, "Plot", vec2(20, 10), vec2(70, 40))
  expect letters_shown(tab) == "ABC"
  expect tab.texts(css(".since")) == [0, 5, 0].map(round => "Counts from round {round}")
}

fn press_all(tab: BrowserTab, keys: Str) {
  for key in keys.split(' ') { tab.press_in(canvas, key) }
}

test "the keyboard lays the plot that a drag does, by Enter or by Shift" {
  set_time_limit(480s)
  tab = open_rock("Maze")
  tab.press("7")
  press_all(tab, "enter enter enter right right down down escape enter enter left left up up")
  expect letters_shown(tab) == ""

  press_all(tab, "enter right right right down down enter")
  press_all(tab, "shift+left shift+left shift+left shift+up shift+up enter")
  drag(tab, "Plot", vec2(44, 27.5), vec2(47, 29.5))
  expect letters_shown(tab) == "ABC"
  centers = List.filled_by(lattice.cell_count, cell => lattice.center(cell))
  cells = centers.count(at => 44 < at.x < 47 and 27.5 < at.y < 29.5)
  expect tab.texts(css(".health span:first-child")) == List.filled(3, "0 of {cells} cells alive")
}

test "a finger lays a plot on a phone, unless the browser takes the touch away" {
  set_time_limit(480s)
  tab = open_rock("Maze", 390, 800)
  tab.click("Plot")
  for is_canceled in [true, false] {
    expect letters_shown(tab) == ""
    tab.finger_down(canvas, 1.0, 1.0)
    tab.finger_move(canvas, 389.0, tab.bounding_box(canvas).height / 2.0)
    if is_canceled { tab.cancel_touch() } else { tab.finger_up() }
  }

  expect letters_shown(tab) == "A" and tab.has_text(css(".health"), "0 of 2,211 cells alive")
}

test "a plot that's half laid is given up with its tool" {
  set_time_limit(480s)
  tab = open_rock("Maze")
  tab.press("7")
  point_at(tab, vec2(20, 20))
  tab.pointer_down()
  point_at(tab, vec2(40, 40))
  tab.press("4")
  tab.press("7")
  tab.pointer_up()
  expect letters_shown(tab) == ""
}

test "orders that come within one frame keep a plot, or remove it, as they would one by one" {
  set_time_limit(480s)
  tab = open_rock("Maze")
  drag(tab, "Plot", vec2(20, 10), vec2(70, 40))
  tab.click("Start over")
  expect letters_shown(tab) == "A"

  tab.type("Rock", "Far shores")
  tab.click("Change rock")
  tab.type("Rock", "Maze")
  tab.click("Start over")
  expect letters_shown(tab) == ""
}

test "the books and the lens's card are one click or key away from the plots" {
  set_time_limit(480s)
  tab = open_rock("Maze")
  tab.click("Plots")
  tab.click("Pick up the Plot tool")
  tab.click("Notes and books")
  expect tab.has_text(css(".notes"), "Made by trade")

  tab.finger_down(canvas, 200.0, 200.0)
  tab.finger_move(canvas, 300.0, 300.0)
  tab.finger_up()
  expect letters_shown(tab) == "A" and tab.count(css(".cell")) == 0
  tab.press("6")
  expect letters_shown(tab) == "" and tab.count(css(".cell")) == 1
  tab.press("7")
  expect letters_shown(tab) == "A"
}

test "with the upper hand, mineral sellers do better than the sugar sellers across the rock" {
  set_time_limit(480s)
  tab = open_rock("Far shores")
  run_until(tab, 3000)
  drag(tab, "Plot", vec2(8, 14), vec2(20, 41))
  drag(tab, "Plot", vec2(69, 11), vec2(79, 43))
  tab.click("Mineral sellers")
  run_until(tab, 4680)
  expect tab.count(css(".mark")) == 1
  expect tab.texts(css(".plot-a .health span"))
    == ["359 of 374 cells alive", "Well-being 5,357,326"]
  expect lines_shown(tab, "a")[2..4] == ["120,333 / 475,139", "5,202,683 / 8,216"]
  expect tab.texts(css(".plot-b .health span"))
    == ["354 of 368 cells alive", "Well-being 10,123,549"]
  expect lines_shown(tab, "b")[2..4] == ["581,280 / 80,744", "8,405 / 4,026,273"]
}

test "a plot that's half laid is given up when the rock starts over" {
  set_time_limit(480s)
  tab = open_rock("Maze")
  tab.click("Plot")
  press_enter_at(tab, vec2(20, 20))
  tab.click("Start over")
  press_enter_at(tab, vec2(36, 0.5))
  expect letters_shown(tab) == ""

  press_enter_at(tab, vec2(52, 54.5))
  expect letters_shown(tab) == "A" and tab.has_text(css(".health"), "0 of 882 cells alive")
}

fn press_enter_at(tab: BrowserTab, at: Vec2) {
  point_at(tab, at)
  tab.press_in(canvas, "enter")
}

test "a second finger lays no plot, and doesn't disturb the one that the first is laying" {
  set_time_limit(480s)
  tab = open_rock("Maze")
  tab.click("Plot")
  tab.finger_down(canvas, 200.0, 200.0)
  tab.finger_down(canvas, 500.0, 150.0, finger: 2)
  tab.finger_move(canvas, 700.0, 450.0, finger: 2)
  tab.finger_up(finger: 2)
  expect letters_shown(tab) == ""

  tab.finger_move(canvas, 300.0, 300.0)
  tab.finger_up()
  expect letters_shown(tab) == "A"

  tab.finger_down(canvas, 200.0, 200.0)
  tab.finger_move(canvas, 300.0, 300.0)
  tab.finger_up()
  expect letters_shown(tab) == "AB"
  expect tab.texts(css(".plot-a .health")) == tab.texts(css(".plot-b .health"))
}
