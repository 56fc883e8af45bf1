import test_tabs { css, wait }
import ../census { Census }
import ../helpers/page { open_page, pause_and_replay }

with test_tabs

test "the books show what the cells hold, and that trade has made nothing" {
  set_time_limit(480s)
  tab = open_page()
  wait(5s)
  world = pause_and_replay(tab)
  (market, counted) = (world.rock.market, Census.of(world.rock))
  for (good, figures) in [
    (
      "sugar",
      [market.gathered.sugar, market.used.sugar, market.stocks.sum(stock => stock.sugar), 0],
    ),
    (
      "minerals",
      [
        market.gathered.minerals,
        market.used.minerals,
        market.stocks.sum(stock => stock.minerals),
        0,
      ],
    ),
  ] {
    expect tab.texts(css(".books .{good}"))
      == figures.map(figure => "{figure.with_commas()} {good}")
  }

  expect tab.texts(css(".books dt")) == ["Gathered", "Eaten or lost", "Held now", "Made by trade"]
  expect counted.middlemen > 0
  expect tab.texts(css(".counts dd"))
    == [counted.cells_alive(), counted.middlemen, world.rock.deals.size].map(
      count => count.with_commas()
    )
}
