import shading { vec2 }
import ./helpers/rocks { line, play }
import ./lattice
import ./scenes { Scene }
import ./stroke { Stroke }

test "the census agrees with a count by hand" {
  var rock = Scene.hillside.rock()
  play(edit rock, 2000)
  census = Census.of(rock)
  stocks = rock.market.stocks
  expect census.cells_alive() == rock.lichen.patches.count(patch => patch is :living(_))
  expect census.unexplained() == Totals {}
  expect 200 < census.middlemen < census.cells_alive()
  expect census.middlemen == routes.middlemen(rock).filter(is_middleman => is_middleman).size

  // In the middle band, neither good is more than the cube root of 2 times the other.
  var even = 0
  for cell, stock in stocks {
    (sugar, minerals) = (max(Int(stock.sugar), 1).pow(3), max(Int(stock.minerals), 1).pow(3))
    if rock.lichen.is_alive(cell) and sugar < 2 * minerals and minerals < 2 * sugar { even += 1 }
  }

  expect census.cells_in_band[6] == even > 50
}

// Watches three showers come and go, which is long enough to outlast four packed lunches.
fn most_middlemen(edit rock: Rock) -> Int {
  var most = 0, has_castaways = false
  for _ in 0..100 {
    play(edit rock, 50)
    most = max(most, Census.of(rock).middlemen)
    for cell in 0..lattice.cell_count {
      if routes.lives_off_neighbors(rock, cell) { has_castaways = true }
    }
  }

  // Otherwise there would be nobody to miscount.
  expect has_castaways
  most
}

test "nobody lives by trade alone while a wall keeps the two goods apart" {
  set_time_limit(120s)
  var rock = Scene.sealed_wall.rock()
  play(edit rock, 1200)
  expect Census.of(rock).cells_alive() > 1000 and Census.of(rock).middlemen == 0
  expect most_middlemen(edit rock) == 0
}

test "sunlight that spills over a wall, too faint to make any sugar, feeds nobody" {
  set_time_limit(120s)
  var rock = Scene.sealed_wall.rock()
  rock.paint(:sun, Stroke.dot(vec2(41.1, 34)))
  expect most_middlemen(edit rock) == 0
}

test "nobody lives by trade alone on a rock that has only one of the goods" {
  set_time_limit(120s)
  var rock = Rock(1)
  rock.paint(each(:sun, :vein), line(30, 20, 30, 35))
  expect most_middlemen(edit rock) == 0
}

test "a crack across the river ends living by trade, and a gap in the crack brings it back" {
  set_time_limit(120s)
  var rock = Scene.far_shores.rock()
  play(edit rock, 1500)
  expect Census.of(rock).middlemen > 200
  rock.paint(:crack, line(44, -1, 44, 56))
  expect Census.of(rock).middlemen == 0 and most_middlemen(edit rock) == 0

  rock.paint(:eraser, Stroke.dot(vec2(44, 27)))
  expect most_middlemen(edit rock) > 200
}
