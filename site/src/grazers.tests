import shading { vec2 }
import ./barter
import ./helpers/rocks { cell_under, line, play, sun_and_vein }
import ./rock { Rock }

test "a snail eats a trail, which grows back behind it without any rain" {
  var rock = sun_and_vein()
  play(edit rock, 700)
  rock.add_snail(vec2(44, 27))
  play(edit rock, 200)
  bitten = cell_under(rock.grazers.snails[0].mouth())
  expect not rock.lichen.is_alive(bitten) and rock.market.stocks[bitten] == barter.nothing

  play(edit rock, 300)
  expect not rock.lichen.is_alive(bitten)
  play(edit rock, 400)
  expect rock.lichen.is_alive(bitten) and not rock.weather.is_raining()
}

test "snails go only on the boulder, the oldest makes way, and the eraser lifts them off" {
  var rock = Rock(1)
  rock.add_snail(vec2(-5, 3))
  expect rock.grazers.snails.is_empty()

  for k in 0..10 { rock.add_snail(vec2(10 + F32(k) * 7, 27)) }

  rock.paint(:eraser, line(38, 27, 60, 27))
  expect rock.grazers.snails.map(snail => snail.at.x) == [24, 31, 66, 73]
}
