fn places_for(corners: [Vec2]) -> List<Vec2> {
  var taken = List<Vec2>()
  for corner in corners { taken.push(place_for(corner, extent, taken)) }

  taken
}

test "a tag sits just above its plot" {
  expect (places_for([vec2(40, 10)])[0] - vec2(41.6, 8.4)).length() < 0.01
}

test "tags stay in the picture and apart, however close their plots are" (nudges: [(u8, u8); 3]) {
  start = each(vec2(0, 0), vec2(40, 20), vec2(78, 45))
  places = places_for(nudges.map(((x, y)) => start + vec2(F32(x), F32(y)) * 0.039))
  for k, at in places {
    expect 1.59 < at.x < 86.41 and 1.59 < at.y < 53.41
    expect places[..k].all(other => (other - at).length() > 3.2)
  }
}

test "a tag at the right edge gets past two others that are each in the way twice or more" {
  expect places_for([vec2(81.9, 20), vec2(73.7, 20), vec2(86, 20)])[2].x < 72
}
