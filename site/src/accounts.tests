import shading { vec2 }
import ./helpers/plots { accounts_of, laid_on, lines_of, pair, play_until, two_passes }
import ./helpers/rocks { line }
import ./world { World }

test "a strip across Far shores has the same accounts, whichever corner it's dragged from" {
  set_time_limit(120s)
  drag = each(line(36, 0, 52, 55), line(52, 55, 36, 0), line(52, -9, 36, 70))
  var world = laid_on(:far_shores, 3000, [drag])
  play_until(edit world, 3600)
  expect accounts_of(world) == [
    Accounts {
      letter: :a,
      counts_from: 3000,
      cells: 882,
      cells_alive: 622,
      well_being: 611_306,
      held_at_start: pair(417_885, 311_147),
      gathered: pair(24_300, 24_300),
      came_in: pair(949_018, 738_243),
      went_out: pair(448_098, 332_138),
      used: pair(451_825, 345_651),
      held_now: pair(491_280, 395_901),
    },
  ]
}

test "the whole rock trades with nobody, and what leaves one half comes into the other" {
  set_time_limit(120s)
  var world =
    laid_on(:far_shores, 3000, [line(0, 0, 88, 55), line(0, 0, 44, 55), line(44, 0, 88, 55)])
  play_until(edit world, 3600)
  [whole, left, right] = accounts_of(world) else panic("three were laid")
  expect (whole.cells, left.cells, right.cells) == (4358, 2211, 2147)
  expect lines_of(whole)[1..] == [
    pair(4_185_040, 3_546_863),
    pair(0, 0),
    pair(0, 0),
    pair(4_316_438, 3_405_429),
    pair(4_311_582, 3_600_335),
  ]
  expect whole.held_now == world.rock.market.held()
  expect (left.came_in, left.went_out) == (pair(642, 498_323), pair(657_172, 466))
  expect (right.came_in, right.went_out) == (left.went_out, left.came_in)
}

test "every round counts at any speed, and Count from now starts the accounts again" {
  set_time_limit(120s)
  rounds_per_frame = each(1, 4, 16)
  var world = two_passes(3000)
  while world.rock.round < 4680 { world.play(rounds_per_frame) }

  expect accounts_of(world).map(shown => shown.came_in)
    == [pair(998_289, 808_675), pair(1_050_362, 763_303)]

  world.count_from_now()
  (held, zero) = (pair(97_378, 73_077), pair(0, 0))
  expect accounts_of(world).map(shown => Int(shown.counts_from)) == [4680, 4680]
  expect lines_of(accounts_of(world)[0]) == [held, zero, zero, zero, zero, held]

  play_until(edit world, 6360)
  expect accounts_of(world).map(shown => shown.came_in)
    == [pair(963_805, 782_213), pair(1_009_602, 731_541)]
}

test "both sides of the Sealed wall gain when it's opened" {
  set_time_limit(120s)
  var world = laid_on(:sealed_wall, 6360, [line(15, 12, 35, 42), line(55, 12, 75, 42)])
  expect accounts_of(world).map(shown => shown.well_being) == [1_179_285, 1_996_322]

  world.paint(:eraser, line(45, 28, 45, 28))
  play_until(edit world, 8040)
  expect accounts_of(world).map(shown => shown.well_being) == [7_796_871, 11_578_082]
  expect world.study.marks == [6360]
}

fn meddle(edit world: World) {
  for k in 0..8 { world.add_snail(vec2(12 + F32(k) * 9, 27)) }

  world.start_shower()
  world.paint(:crack, line(35, -1, 38, 56))
  world.paint(:eraser, line(20, 16, 25, 18))
  world.play(3000)
}

test "a plot over the whole rock agrees with the books, and doesn't change what happens" {
  set_time_limit(120s)
  start = each(0, 1100)
  var watched = laid_on(:hillside, start, [line(0, 0, 88, 55)])
  var unwatched = laid_on(:hillside, start, [])
  (gathered, used) = (watched.rock.market.gathered, watched.rock.market.used)
  meddle(edit watched)
  meddle(edit unwatched)
  (market, books) = (watched.rock.market, unwatched.rock.market)
  expect (market.gathered, market.used, market.stocks) == (books.gathered, books.used, books.stocks)

  [whole] = accounts_of(watched) else panic("the eraser leaves plots alone")
  expect lines_of(whole)[1..] == [
    pair(books.gathered.sugar - gathered.sugar, books.gathered.minerals - gathered.minerals),
    pair(0, 0),
    pair(0, 0),
    pair(books.used.sugar - used.sugar, books.used.minerals - used.minerals),
    books.held(),
  ]
}
