// The chart of the plots over time: what's on it, and where each part goes.
import ./history { Point, rounds_on_chart }
import ./plot { Letter }
import ./study { Study }

pub table Measure | label: Str    | axis_label: Str {
  well_being      | "Well-being"  | "Well-being"
  cells_alive     | "Cells alive" | "Cells alive"
  trade           | "Trade"       | "Units in per 60 rounds"
}

pub fn Measure.of(self, point: Point) -> Int {
  match self {
    :well_being => point.well_being
    :cells_alive => point.cells_alive
    :trade => point.trade
  }
}

// The edges of the space between the axes, in the drawing's units. y runs down.
pub const left = 48.0
pub const right = 264.0
pub const top = 10.0
pub const bottom = 132.0
const letter_height = 11.0

// A young rock's chart is this wide, so that its first point has somewhere to go.
const fewest_rounds = 600

// Only a plot that has a point has a line.
pub data Line { key letter: Letter, points: List<Point>, latest: Point }

pub data Chart { round: Size = 0, lines: List<Line> = [], marks: List<Size> = [] }

pub fn Chart.of(watched: Study, round: Size) -> Chart {
  lines = watched.plots.filter_map(laid => {
    Line {
      letter: laid.letter,
      points: laid.history.points,
      latest: try laid.history.points.last(),
    }
  })

  Chart { round, lines, marks: watched.marks }
}

// An axis runs from `low` to `high`, and has a tick at each multiple of `step`.
pub data Axis { low: Int, high: Int, step: Int }

pub fn Axis.ticks(self) -> List<Int> {
  first = @low.ceil_div(@step)
  List.filled_by(@high / @step - first + 1, k => (first + k) * @step)
}

pub fn Axis.x(self, value: Int) -> F64 { left + (right - left) * @share(value) }

pub fn Axis.y(self, value: Int) -> F64 { bottom - (bottom - top) * @share(value) }

fn Axis.share(self, value: Int) -> F64 { F64(value - @low) / F64(@high - @low) }

pub fn Chart.rounds(self) -> Axis {
  (low, high) = (max(@round - rounds_on_chart, 0), max(@round, fewest_rounds))
  Axis { low, high, step: step_for(high - low) }
}

pub fn Chart.scale(self, measure: Measure) -> Axis {
  var most = 1
  for line in @lines {
    for point in line.points { most = max(most, measure.of(point)) }
  }

  step = step_for(most)
  Axis { low: 0, high: most.ceil_div(step) * step, step }
}

// The least round number that covers a span in four steps.
fn step_for(span: Int) -> Int {
  var power = 1
  loop {
    for digit in [1, 2, 3, 5] {
      if 4 * digit * power >= span { return digit * power }
    }

    power *= 10
  }
}

// A long drag marks hundreds of rounds, so those that would be drawn in one place are drawn once.
pub fn Chart.mark_places(self) -> List<F64> {
  var places = List<F64>()
  for round in @marks {
    x = (@rounds().x(round) * 2.0).round() / 2.0
    if places.last() != x { places.push(x) }
  }

  places
}

// Each letter goes level with the end of its line, or just above a letter that's in its way.
pub fn Chart.letter_heights(self, measure: Measure) -> List<(Letter, F64)> {
  scale = @scale(measure)
  var heights = List<(Letter, F64)>(), lowest_free = bottom
  for rank, line in @lines.sorted_by(line => measure.of(line.latest)) {
    room_above = F64(@lines.size - 1 - rank) * letter_height
    y = max(min(scale.y(measure.of(line.latest)), lowest_free), top + room_above)
    heights.push((line.letter, y))
    lowest_free = y - letter_height
  }

  heights
}

// A tick's number, short enough to fit beside the axis.
pub fn abbreviate(number: Int) -> Text {
  (unit, suffix) = if number >= 1_000_000 {
    (1_000_000, "M")
  } else if number >= 10_000 {
    (1000, "k")
  } else {
    return number.with_commas()
  }

  "{(F64(number) / F64(unit)).to_fixed(if number % unit == 0 { 0 } else { 1 })}{suffix}"
}
