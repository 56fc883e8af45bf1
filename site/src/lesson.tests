// The lesson in README.md, step by step.
import shading { vec2 }
import test_tabs { BrowserTab, css, wait }
import ./helpers/page { drag, open_rock, run_until }

with test_tabs

fn well_being_shown(tab: BrowserTab) -> List<Int> {
  tab.texts(css(".health span:last-child b"))
    .map(figure => figure.replace(",", "").to_int() else panic("it's a number"))
}

test "half a minute after the Sealed wall is opened, both sides are over four times as well off" {
  set_time_limit(480s)
  tab = open_rock("Sealed wall")
  drag(tab, "Plot", vec2(16, 12), vec2(32, 43))
  drag(tab, "Plot", vec2(59, 9), vec2(72, 46))
  run_until(tab, 3000)
  before = well_being_shown(tab)

  drag(tab, "Erase", vec2(45, 28), vec2(45, 28))
  tab.click("Play")
  wait(30s)
  after = well_being_shown(tab)
  expect before.size == 2 and tab.count(css(".mark")) == 1
  for k in 0..2 { expect after[k] > 4 * before[k] > 0 }
}
