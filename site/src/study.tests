import shading { vec2 }
import ./barter { UpperHand }
import ./helpers/deeds { Deed, Place, busy_rock, carry_out }
import ./helpers/plots { accounts_of, laid_on, lines_of, pair, play_until, two_passes }
import ./helpers/rocks { line }
import ./lattice
import ./market { Totals }
import ./rock { Brush }
import ./world { World }

fn letters(world: World) -> Text {
  world.study.plots.map(watched => watched.letter.label).join("")
}

test "a tap lays nothing, even on a cell's center, and nor does a rectangle with no cells" {
  var world = laid_on(:bare_rock, 0, [])
  middle = lattice.center(2800)
  for drag in [
    Stroke.dot(middle),
    Stroke { from: middle - 0.1, to: middle + 0.1 },
    line(0, 0, 2, 2),
    line(-20, 10, -5, 40),
    line(90, 10, 120, 40),
  ] {
    expect world.lay_plot(drag) == :nothing_to_lay and letters(world) == ""
  }

  expect world.lay_plot(Stroke { from: middle - 0.25, to: middle + 0.25 }) == :laid
  expect accounts_of(world).map(shown => shown.cells) == [1]
}

test "a fourth plot is refused, and a new one takes the first free letter" {
  var world =
    laid_on(:hillside, 300, [line(10, 10, 30, 30), line(20, 20, 40, 40), line(50, 5, 70, 20)])
  world.play(100)
  before = accounts_of(world)
  expect world.lay_plot(line(5, 5, 80, 50)) == :no_room
  expect world.lay_plot(line(5, 5, 5, 5)) == :nothing_to_lay
  expect letters(world) == "ABC" and accounts_of(world) == before

  world.remove_plot(:b)
  expect accounts_of(world) == [before[0], before[2]]
  expect world.lay_plot(line(0, 0, 88, 55)) == :laid and letters(world) == "ABC"
  (fresh, held, zero) = (accounts_of(world)[1], world.rock.market.held(), pair(0, 0))
  expect fresh.counts_from == 400 and lines_of(fresh) == [held, zero, zero, zero, zero, held]

  world.remove_plot(:c)
  world.remove_plot(:a)
  expect world.lay_plot(line(10, 10, 30, 30)) == :laid and letters(world) == "AB"
}

test "a brush marks its round once, and rain, a snail and a rock's own painting mark none" {
  var world = laid_on(:sealed_wall, 10, [])
  world.start_shower()
  world.add_snail(vec2(30, 30))
  expect world.lay_plot(line(15, 12, 35, 42)) == :laid
  for brush in Brush.all {
    world.play(2)
    world.paint(brush, line(45, 28, 45, 28))
    world.paint(brush, line(45, 28, 46, 28))
  }

  world.count_from_now()
  expect world.study.marks == [12, 14, 16, 18]
}

test "a change of the upper hand marks its round, and choosing the same one again doesn't" {
  var world = laid_on(:bare_rock, 0, [])
  for chosen in [UpperHand.neither, :sugar_sellers, :sugar_sellers, :mineral_sellers, :neither] {
    world.play(2)
    world.set_upper_hand(chosen)
  }

  expect world.study.marks == [4, 8, 10]
}

test "a change of the upper hand that's undone in the same round leaves only a mark" {
  set_time_limit(120s)
  var world = two_passes(3000)
  (market, accounts) = (world.rock.market, accounts_of(world))
  for chosen in [UpperHand.sugar_sellers, :neither] {
    world.set_upper_hand(chosen)
    expect world.rock.market == market and accounts_of(world) == accounts
  }

  play_until(edit world, 4680)
  expect accounts_of(world)[0].came_in == pair(998_289, 808_675) and world.study.marks == [3000]
}

// A slow model of Came in and Went out, which follows each good from its giver to its taker.
data Notebook { drag: Stroke, came_in: Totals = Totals {}, went_out: Totals = Totals {} }

fn Notebook.has(self, cell: lattice.CellId) -> Bool {
  (at, a, b) = (lattice.center(cell), @drag.from, @drag.to)
  (a.x <= at.x <= b.x or b.x <= at.x <= a.x) and (a.y <= at.y <= b.y or b.y <= at.y <= a.y)
}

fn Notebook.note(edit self, rock: Rock) {
  for deal in rock.deals {
    for (giver, taker, sugar, minerals) in [
      (deal.sugar_seller, deal.mineral_seller, Int(deal.swap.sugar), 0),
      (deal.mineral_seller, deal.sugar_seller, 0, Int(deal.swap.minerals)),
    ] {
      if @has(taker) and not @has(giver) { @came_in.add(sugar, minerals) }
      if @has(giver) and not @has(taker) { @went_out.add(sugar, minerals) }
    }
  }
}

test "whatever the viewer does, the accounts balance and the rock plays as it would alone" (
  deeds: [Deed; 7],
) {
  set_time_limit(240s)
  var world = World(busy_rock()), alone = busy_rock(), notebooks = Map<Letter, Notebook>()
  var upper_hand = UpperHand.neither
  first: List<Deed> = [:lay(Place { x: -60, y: -20 }, Place { x: -5, y: 20 })]
  for deed in first + deeds[..] {
    outcome = carry_out(deed, edit world)
    world.play(50)

    var rounds = 50
    match deed {
      :lay(from, to) => if outcome == :laid {
        free = Letter.all.first_where(letter => not notebooks.has(letter))
        notebooks[free else panic("there was no room")] = Notebook { drag: from.line_to(to) }
      }
      :remove(letter) => _ = notebooks.swap_remove(letter)
      :count_from_now => {}
      :paint(brush, from, to) => alone.paint(brush, from.line_to(to))
      :snail(place) => alone.add_snail(place.at())
      :rain => alone.start_shower()
      :set_upper_hand(chosen) => upper_hand = chosen
      :start_over => alone = busy_rock()
      :wait(more) => rounds += more
    }

    if deed is :count_from_now | :start_over {
      for _, edit notebook in notebooks { notebook = Notebook { drag: notebook.drag } }
    }

    for _ in 0..rounds {
      alone.play_round(upper_hand)
      for _, edit notebook in notebooks { notebook.note(alone) }
    }

    expect world.rock.market.stocks == alone.market.stocks
    expect world.rock.lichen.patches == alone.lichen.patches
    expect world.study.plots.size == notebooks.size
    for shown in accounts_of(world) {
      notebook = notebooks.get(shown.letter) else panic("it was never laid")
      expect (shown.came_in, shown.went_out) == (notebook.came_in, notebook.went_out)
      for units in [lines_of(shown).map(it => it.sugar), lines_of(shown).map(it => it.minerals)] {
        expect units.all(count => count >= 0)
        expect units[0] + units[1] + units[2] - units[3] - units[4] == units[5]
      }
    }
  }
}
