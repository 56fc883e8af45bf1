import ./lattice { cell_at, cell_count, is_on_boulder }

test "wherever the lens was left, the arrow keys can put it on every cell" (x: u8, y: u8) {
  var row_start = Lens { at: vec2(F32(x), F32(y)) / 256 }, is_seen = List.filled(cell_count, false)
  while row_start.at.y < extent.y {
    var glass = copy row_start
    while glass.at.x < extent.x {
      if cell_at(glass.at) is some(cell) { is_seen[cell] = true }
      glass.step(vec2(1, 0))
    }

    row_start.step(vec2(0, 1))
  }

  expect is_seen.count(was_seen => was_seen)
    == List.filled_by(cell_count, cell => is_on_boulder(cell)).count(is_on => is_on)
}
