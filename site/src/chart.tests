fn chart_ending_at(values: [Int]) -> Chart {
  lines = List.filled_by(values.size, k => {
    latest = Point { round: 60, well_being: values[k], cells_alive: 0, trade: 0 }
    Line { letter: Letter.all[k], points: [latest], latest }
  })

  Chart { round: 60, lines }
}

fn tick_labels(most: Int) -> Text {
  chart_ending_at([most]).scale(:well_being).ticks().map(abbreviate).join(" ")
}

expect tick_labels(0) == "0 1"
expect tick_labels(67) == "0 20 40 60 80"
expect tick_labels(4358) == "0 2,000 4,000 6,000"
expect tick_labels(73_326) == "0 20k 40k 60k 80k"
expect tick_labels(1_179_285) == "0 300k 600k 900k 1.2M"
expect tick_labels(2_500_000_000) == "0 1000M 2000M 3000M"

expect Chart { round: 0 }.rounds().ticks() == [0, 200, 400, 600]
expect Chart { round: 20_000 }.rounds() == Axis { low: 9200, high: 20_000, step: 3000 }
expect Chart { round: 20_000 }.rounds().ticks() == [12_000, 15_000, 18_000]
expect Chart { round: 10_800, marks: [0, 1, 2, 5400, 10_800] }.mark_places() == [48.0, 156.0, 264.0]

test "the scale runs from zero past every point, and the letters are apart and in order" (
  values: [u32; 3],
) {
  chart = chart_ending_at(values.map(value => Int(value)))
  scale = chart.scale(:well_being)
  expect scale.y(0) == bottom and values.all(value => top <= scale.y(value) <= bottom)

  heights = chart.letter_heights(:well_being)
  expect heights.size == 3 and heights.all(((_, y)) => top <= y <= bottom)
  for k in 1..3 {
    ((lower, lower_y), (upper, upper_y)) = (heights[k - 1], heights[k])
    expect values[Int(lower)] <= values[Int(upper)] and lower_y - upper_y > 10.99
  }
}
