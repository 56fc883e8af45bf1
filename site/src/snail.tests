// How far a snail gets from where it's set down, in about a minute. It has to stay on the boulder.
fn range_from(start: Vec2, seed: Int) -> F32 {
  var snail = Snail(start, seed), farthest: F32 = 0
  for _ in 0..4000 {
    snail.crawl()
    expect beyond_edge(snail.at) < 0
    farthest = max(farthest, (snail.at - start).length())
  }

  farthest
}

test "a snail keeps moving, and never leaves the boulder" (x: u8, y: u8, seed: u8) {
  start = vec2(F32(x), F32(y)) / 255 * extent
  expect beyond_edge(start) >= 0 or range_from(start, seed) > 5
}

test "a snail isn't trapped by a bay in the boulder's edge" {
  expect range_from(vec2(146, 227) / 255 * extent, 35) > 5
}
