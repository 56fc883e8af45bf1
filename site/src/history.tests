import ./helpers/plots { accounts_of, laid_on, lines_of, pair, play_until, two_passes }
import ./helpers/rocks { line }
import ./scenes { Scene }
import ./world { World }

fn points_of(world: World) -> List<List<Point>> {
  world.study.plots.map(watched => watched.history.points)
}

fn rounds_of(world: World) -> List<List<Int>> {
  points_of(world).map(points => points.map(point => Int(point.round)))
}

test "the first points come after 60 rounds, and Count from now leaves them all alone" {
  set_time_limit(120s)
  var world = two_passes(3000)
  play_until(edit world, 3059)
  expect rounds_of(world) == [[], []]

  // This comes in the middle of a point's 60 rounds.
  world.count_from_now()
  world.play(1)
  expect points_of(world) == [
    [Point { round: 3060, well_being: 2_852_474, cells_alive: 67, trade: 73_326 }],
    [Point { round: 3060, well_being: 3_978_315, cells_alive: 58, trade: 72_459 }],
  ]

  play_until(edit world, 4680)
  before = points_of(world)
  world.count_from_now()
  expect points_of(world) == before and before.map(points => Int(points.size)) == [28, 28]
  expect before.map(points => points.sum(point => point.trade))
    == [998_289 + 808_675, 1_050_362 + 763_303]
}

test "a plot that's laid a round late misses a point, and its next has just 60 rounds of trade" {
  set_time_limit(120s)
  var late = two_passes(3001), early = two_passes(3000)
  play_until(edit late, 3120)
  play_until(edit early, 3120)
  expect rounds_of(late) == [[3120], [3120]]
  expect points_of(late)
    == points_of(early).map(points => points.filter(point => point.round == 3120))
}

test "points and marks leave the chart when they're 10,800 rounds old" {
  set_time_limit(120s)
  var world = laid_on(:bare_rock, 0, [line(40, 10, 48, 18)])
  world.play(60)
  world.paint(:eraser, line(45, 28, 45, 28))
  world.play(1)
  world.paint(:eraser, line(45, 28, 45, 28))
  play_until(edit world, 10_859)
  expect rounds_of(world) == [List.filled_by(180, k => 60 + 60 * Int(k))]
  expect world.study.marks == [60, 61]

  world.play(1)
  expect rounds_of(world) == [List.filled_by(180, k => 120 + 60 * Int(k))]
  expect world.study.marks == [61]
}

test "a plot that takes a removed one's letter has no points yet" {
  var world = two_passes(0)
  world.play(60)
  world.remove_plot(:b)
  expect world.lay_plot(line(40, 39, 48, 47)) == :laid
  expect rounds_of(world) == [[60], []]
}

test "starting over keeps the plots in place, with fresh accounts and an empty chart" {
  set_time_limit(120s)
  var world = two_passes(3000)
  play_until(edit world, 4680)
  world.paint(:sun, line(44, 14, 44, 14))
  places = world.study.plots.map(watched => (watched.letter, watched.area, watched.is_inside))
  world.start_over(Scene.two_passes.rock())
  expect world.study.plots.map(watched => (watched.letter, watched.area, watched.is_inside))
    == places
  expect rounds_of(world) == [[], []] and world.study.marks.is_empty()
  for shown in accounts_of(world) {
    expect shown.counts_from == 0 and lines_of(shown) == List.filled(6, pair(0, 0))
  }

  var repeated = two_passes(0)
  world.play(600)
  repeated.play(600)
  expect rounds_of(world).map(rounds => rounds[0]) == [60, 60]
  expect points_of(world) == points_of(repeated) and accounts_of(world) == accounts_of(repeated)
}
