import shading { vec2 }

// How much of the square around a cell its cushion covers, in hundredths of a square unit.
fn area(stock: Stock) -> Int {
  cushion = Cushion { cell: 2800, vigor: vigor(stock, 100) }
  var covered = 0
  for k in 0..400 {
    offset = vec2(F32(k % 20) - 10, (F32(k) / 20).floor() - 10) / 10
    if cushion.outline(center(2800) + offset).0 > 0 { covered += 1 }
  }

  covered
}

test "a starving cell is much smaller than a rich one, which stays within its own walls" {
  (starving, rich) =
    (area(Stock { sugar: 900, minerals: 0 }), area(Stock { sugar: 5000, minerals: 5000 }))
  expect 10 < starving < rich / 2
  expect rich < 100
}
