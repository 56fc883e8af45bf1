import ./lattice { Lattice }

test "a shower soaks every cell for longer than a turn, and begins and ends out of sight" {
  for at in Lattice().centers {
    var weather = Weather {}, wet_rounds = 0
    expect weather.shower().rain_at(at) == 0
    while weather.is_raining() {
      if weather.shower().rain_at(at) > 0.5 { wet_rounds += 1 }
      weather.play_round()
    }

    expect wet_rounds > 8 and weather.shower().rain_at(at) == 0
  }
}

test "asking for rain starts a shower, but doesn't restart one" {
  var weather = Weather { rounds_since_shower: each(100, 900) }
  expected = if weather.is_raining() { 100 } else { 0 }
  weather.start_shower()
  expect weather.rounds_since_shower == expected
}

test "left alone, a shower starts every 28 seconds, which is 1,680 rounds" {
  var weather = Weather {}, starts = List<Int>()
  for round in 1..=5100 {
    was_raining = weather.is_raining()
    weather.play_round()
    if weather.is_raining() and not was_raining { starts.push(round) }
  }

  expect starts == [1680, 3360, 5040]
}
