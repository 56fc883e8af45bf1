import ./scenes { Scene }

test "the census agrees with a count by hand" {
  var rock = Scene.hillside.rock()
  for _ in 0..2000 { rock.play_round() }

  census = Census.of(rock)
  stocks = rock.market.stocks
  expect census.living() == rock.lichen.patches.count(patch => patch is :living(_))
  expect census.unexplained() == Totals {}
  expect 200 < census.middlemen < census.living()

  // In the middle band, neither good is more than the cube root of 2 times the other.
  var even = 0
  for cell, stock in stocks {
    (sugar, minerals) = (max(Int(stock.sugar), 1).pow(3), max(Int(stock.minerals), 1).pow(3))
    if rock.lichen.is_alive(cell) and sugar < 2 * minerals and minerals < 2 * sugar { even += 1 }
  }

  expect census.cells_in_band[6] == even > 50
}

test "nobody lives by trade alone while a wall keeps the two goods apart" {
  var rock = Scene.sealed_wall.rock()
  for _ in 0..1200 { rock.play_round() }

  expect Census.of(rock).living() > 1000 and Census.of(rock).middlemen == 0
}
