// The plots' chart and accounts.
import ../accounts { Accounts }
import ../chart { Chart }
import ../controls
import ./figures { Entry }
import ./plot_chart { PlotChart }

pub view Plots(plots: [Accounts], chart: Chart) {
  <div class="plots" tabindex="-1">
    if plots.is_empty() {
      <p class="muted">
        "There are no plots yet. "
        if controls.tool == :plot {
          "Drag from corner to corner on the rock"
        } else {
          <button class="link" on.click={controls.choose(:plot)}>"Pick up the Plot tool"</button>
          " and drag on the rock"
        }
        ", to measure that part of it over time."
      </p>
    } else {
      <PlotChart shown={chart}/>
      <div class="now">
        <small id="round">"round {chart.round.with_commas()}"</small>
        <button class="small" on.click={controls.count_from_now()}>"Count from now"</button>
      </div>
      for shown in plots { <PlotCard shown={shown}/> }
    }
  </div>
}

view PlotCard(shown: Accounts) {
  <section class="plot plot-{shown.letter.name}" aria-label="Plot {shown.letter.label}">
    <header>
      <h2><span class="tag">{shown.letter.label}</span></h2>
      <span class="since">"Counts from round {shown.counts_from.with_commas()}"</span>
      <button
        class="ghost small"
        aria-label="Remove plot {shown.letter.label}"
        on.click={controls.remove_plot(shown.letter)}
      >
        "Remove"
      </button>
    </header>
    <p class="health">
      <span>
        <b>{shown.cells_alive.with_commas()}</b>
        " of {shown.cells.with_noun("cell", "cells")} alive"
      </span>
      <span>"Well-being " <b>{shown.well_being.with_commas()}</b></span>
    </p>
    <div class="goods" aria-hidden="true">
      <span class="sugar">"sugar"</span><span class="minerals">"minerals"</span>
    </div>
    <dl class="books">
      <Entry label="Held at start" totals={shown.held_at_start}/>
      <Entry label="Gathered" totals={shown.gathered}/>
      <Entry label="Came in" totals={shown.came_in}/>
      <Entry label="Went out" totals={shown.went_out}/>
      <Entry label="Eaten or lost" totals={shown.used}/>
      <Entry label="Held now" totals={shown.held_now}/>
    </dl>
  </section>
}
