import shading { vec2 }
import test_tabs { BrowserTab, css, wait }
import ../helpers/page { drag, letters_shown, open_rock, round_shown, run_until }

with test_tabs

// The six lines of a plot's accounts, each as "sugar / minerals".
fn lines_shown(tab: BrowserTab, letter: Str) -> List<Text> {
  (sugar, minerals) =
    (tab.texts(css(".plot-{letter} dd.sugar")), tab.texts(css(".plot-{letter} dd.minerals")))
  List.filled_by(
    sugar.size,
    k => "{sugar[k].replace(" sugar", "")} / {minerals[k].replace(" minerals", "")}",
  )
}

test "a plot's card shows its accounts, until they're counted from now or the rock starts over" {
  set_time_limit(480s)
  tab = open_rock("Far shores")
  run_until(tab, 3000)
  drag(tab, "Plot", vec2(52, 55), vec2(36, 0))
  run_until(tab, 3600)
  expect tab.texts(css(".plot dt"))
    == ["Held at start", "Gathered", "Came in", "Went out", "Eaten or lost", "Held now"]
  expect lines_shown(tab, "a") == [
    "417,885 / 311,147",
    "24,300 / 24,300",
    "949,018 / 738,243",
    "448,098 / 332,138",
    "451,825 / 345,651",
    "491,280 / 395,901",
  ]
  expect tab.texts(css(".health span")) == ["622 of 882 cells alive", "Well-being 611,306"]
  expect tab.texts(css(".since")) == ["Counts from round 3,000"]

  tab.click("Count from now")
  wait(100ms)
  (held, zero) = ("491,280 / 395,901", "0 / 0")
  expect lines_shown(tab, "a") == [held, zero, zero, zero, zero, held]
  expect tab.texts(css(".since")) == ["Counts from round 3,600"]

  tab.click("Start over")
  expect round_shown(tab) == 0 and lines_shown(tab, "a") == [zero, zero, zero, zero, zero, zero]
  expect tab.texts(css(".since")) == ["Counts from round 0"]
  expect tab.texts(css(".health span")) == ["0 of 882 cells alive", "Well-being 0"]

  tab.type("Rock", "Maze")
  tab.click("Change rock")
  expect letters_shown(tab) == "" and tab.has_text(css(".plots"), "There are no plots yet.")
}

test "a tap lays nothing, a fourth plot brings a message, and Remove frees a letter" {
  set_time_limit(480s)
  tab = open_rock("Maze")
  drag(tab, "Plot", vec2(30, 30), vec2(30, 30))
  drag(tab, "Plot", vec2(0.1, 0.1), vec2(2, 2))
  expect letters_shown(tab) == ""

  for x in [F32(10), 30, 50] { drag(tab, "Plot", vec2(x, 20), vec2(x + 10, 30)) }

  expect letters_shown(tab) == "ABC" and tab.count(css(".toast")) == 0
  run_until(tab, 5)
  before = tab.texts(css(".plot"))
  drag(tab, "Plot", vec2(20, 10), vec2(70, 40))
  expect letters_shown(tab) == "ABC" and tab.texts(css(".plot")) == before
  expect tab.has_text(css(".toast"), "There's room for three plots.")

  tab.click("Remove plot B")
  expect letters_shown(tab) == "AC"
  drag(tab, "Plot", vec2(20, 10), vec2(70, 40))
  expect letters_shown(tab) == "ABC"
  expect tab.texts(css(".since")) == [0, 5, 0].map(round => "Counts from round {round}")
}

test "with the upper hand, mineral sellers do better than the sugar sellers across the rock" {
  set_time_limit(480s)
  tab = open_rock("Far shores")
  run_until(tab, 3000)
  drag(tab, "Plot", vec2(8, 14), vec2(20, 41))
  drag(tab, "Plot", vec2(69, 11), vec2(79, 43))
  tab.click("Mineral sellers")
  run_until(tab, 4680)
  expect tab.count(css(".mark")) == 1
  expect tab.texts(css(".plot-a .health span"))
    == ["359 of 374 cells alive", "Well-being 5,357,326"]
  expect lines_shown(tab, "a")[2..4] == ["120,333 / 475,139", "5,202,683 / 8,216"]
  expect tab.texts(css(".plot-b .health span"))
    == ["354 of 368 cells alive", "Well-being 10,123,549"]
  expect lines_shown(tab, "b")[2..4] == ["581,280 / 80,744", "8,405 / 4,026,273"]
}
