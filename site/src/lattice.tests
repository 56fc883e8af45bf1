import ./helpers/rocks { cell_under }

test "most of the lattice is on the boulder, and each border joins two cells that touch" {
  lattice = Lattice()
  expect 4200 < lattice.ways.count(ways => not ways.is_empty()) < 5200
  for border in lattice.borders {
    expect ((even_center(border.first) - even_center(border.second)).length() - 1).abs() < 0.001
  }
}

test "a cell in the middle has six ways out, each by a border that it shares" {
  lattice = Lattice()
  cell = cell_under(extent / 2)
  expect lattice.ways[cell].map(way => way.neighbor - cell).sorted() == [-89, -88, -1, 1, 88, 89]
  for way in lattice.ways[cell] {
    border = lattice.borders[way.border]
    expect (border.first, border.second) == (min(cell, way.neighbor), max(cell, way.neighbor))
  }
}

test "the cell at a place is the one with the nearest center" (x: u8, y: u8) {
  at = vec2(14 + F32(x) * 0.23, 8 + F32(y) * 0.15)
  distances = Lattice().centers.map(other => (other - at).length())
  expect cell_at(at) == distances.find_where(distance => distances.all(other => distance <= other))
}

test "there's no cell off the boulder" {
  expect cell_at(each(vec2(1, 1), vec2(-30, 27), vec2(120, 27), vec2(44, 900))) is none
}

test "a border's corners are apart, and each is as near to one of its cells as to the other" {
  for border in Lattice().borders {
    (from, to) = border.corners()
    expect (from - to).length() > 0.001
    for end in [from, to] {
      (first, second) =
        ((end - center(border.first)).length(), (end - center(border.second)).length())
      expect first < 0.95 and (first - second).abs() < 0.001
    }
  }
}

test "borders share a junction just where they meet, and three meet at each that's not on the rim" {
  lattice = Lattice()
  var places = Map<Int, List<Vec2>>()
  for index, border in lattice.borders {
    (from, to) = border.corners()
    places.get_or_insert(lattice.ends[index].from, []).push(from)
    places.get_or_insert(lattice.ends[index].to, []).push(to)
  }

  for junction, found in places {
    expect found.size == if lattice.is_on_rim[junction] { 1 } else { 3 }
    expect found.all(at => (at - found[0]).length() < 0.001)
  }

  expect not lattice.ends.any(ends => lattice.is_on_rim[ends.from] and lattice.is_on_rim[ends.to])
}
