import ./fieldwork { accounts_of, laid_on, line, lines_of, pair }
import ./lattice
import ./world { World }

fn letters(world: World) -> Text {
  world.study.plots.map(watched => watched.letter.label).join("")
}

test "a tap lays nothing, even on a cell's center, and nor does a rectangle with no cells" {
  var world = laid_on(:bare_rock, 0, [])
  middle = lattice.center(2800)
  for drag in [
    Stroke.dot(middle),
    Stroke { from: middle - 0.1, to: middle + 0.1 },
    line(0, 0, 2, 2),
    line(-20, 10, -5, 40),
    line(90, 10, 120, 40),
  ] {
    expect world.lay_plot(drag) == :nothing_to_lay and letters(world) == ""
  }

  expect world.lay_plot(Stroke { from: middle - 0.25, to: middle + 0.25 }) == :laid
  expect accounts_of(world).map(shown => shown.cells) == [1]
}

test "a fourth plot is refused, and a new one takes the first free letter" {
  var world =
    laid_on(:hillside, 300, [line(10, 10, 30, 30), line(20, 20, 40, 40), line(50, 5, 70, 20)])
  world.play(100)
  before = accounts_of(world)
  expect world.lay_plot(line(5, 5, 80, 50)) == :no_room
  expect world.lay_plot(line(5, 5, 5, 5)) == :nothing_to_lay
  expect letters(world) == "ABC" and accounts_of(world) == before

  world.remove_plot(:b)
  expect accounts_of(world) == [before[0], before[2]]
  expect world.lay_plot(line(0, 0, 88, 55)) == :laid and letters(world) == "ABC"
  (fresh, held, zero) = (accounts_of(world)[1], world.rock.market.held(), pair(0, 0))
  expect fresh.counts_from == 400 and lines_of(fresh) == [held, zero, zero, zero, zero, held]

  world.remove_plot(:c)
  world.remove_plot(:a)
  expect world.lay_plot(line(10, 10, 30, 30)) == :laid and letters(world) == "AB"
}
