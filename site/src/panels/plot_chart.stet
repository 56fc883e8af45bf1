// The chart of the plots over time.
import ../chart { Axis, Chart, Line, Measure, abbreviate, bottom, left, right, top }

// The choice outlasts a look at the other tab.
var measure = Measure.well_being

pub view PlotChart(shown: Chart) {
  live rounds = shown.rounds()
  live scale = shown.scale(@measure)

  <figure class="chart">
    <div class="segmented" role="group" aria-label="What the chart shows">
      for choice in Measure.all {
        <button class="small" aria-pressed={@measure == choice} on.click={@measure = choice}>
          {choice.label}
        </button>
      }
    </div>
    <svg viewBox="0 0 280 162" role="img" aria-label="{@measure.label} of each plot, by round">
      <Axes rounds={@rounds} scale={@scale}/>
      for k, x in shown.mark_places() key k {
        <line class="mark" x1={x} x2={x} y1={top} y2={bottom}/>
      }
      for line in shown.lines {
        <g class="plot-{line.letter.name}">
          <polyline points={corners(line, @measure, @rounds, @scale)}/>
          <circle cx={@rounds.x(line.latest.round)} cy={@scale.y(@measure.of(line.latest))} r="2"/>
        </g>
      }
      for (letter, y) in shown.letter_heights(@measure) key letter {
        <text class="letter plot-{letter.name}" x={right + 5.0} y={y}>{letter.label}</text>
      }
    </svg>
    <figcaption>
      <p class="key">
        if shown.lines.first() is some(first) {
          <span class="when">"At round {first.latest.round.with_commas()}:"</span>
        }
        <span class="mark-key">"Brush or change of upper hand"</span>
      </p>
      <p class="latest">
        if shown.lines.is_empty() { "A plot gets a point every 60 rounds." }
        for line in shown.lines {
          <b class="plot-{line.letter.name}">
            "{line.letter.label} {@measure.of(line.latest).with_commas()}"
          </b>
        }
      </p>
    </figcaption>
  </figure>
}

view Axes(rounds: Axis, scale: Axis) {
  <g class="y-axis">
    for tick in scale.ticks() {
      <line x1={left} x2={right} y1={scale.y(tick)} y2={scale.y(tick)}/>
      <text x={left - 4.0} y={scale.y(tick)}>{abbreviate(tick)}</text>
    }
    <text class="title" transform="translate(5 {(top + bottom) / 2.0}) rotate(-90)">
      {@measure.axis_label}
    </text>
  </g>
  <g class="x-axis">
    for tick in rounds.ticks() {
      <line x1={rounds.x(tick)} x2={rounds.x(tick)} y1={bottom} y2={bottom + 4.0}/>
      <text x={rounds.x(tick)} y={bottom + 11.0}>{tick.with_commas()}</text>
    }
    <text class="title" x={(left + right) / 2.0} y={bottom + 24.0}>"Round"</text>
  </g>
}

fn corners(line: Line, chosen: Measure, rounds: Axis, scale: Axis) -> Text {
  line.points
    .map(point => "{rounds.x(point.round).to_fixed(1)},{scale.y(chosen.of(point)).to_fixed(1)}")
    .join(" ")
}
