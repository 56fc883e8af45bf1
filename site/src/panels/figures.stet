// The key to the colors, and the market's books.
import ../census { Census }
import ../market { Totals }
import ../rates { Band, band_colors }

// The key is also a bar chart of how many cells are at each rate.
pub view RateKey(census: Census) {
  live most = max(census.cells_in_band.max() else 0, 1)

  <section>
    <h2>"Exchange rates" <small>"sugar : minerals"</small></h2>
    <div class="bands" role="img" aria-label="How many cells are at each exchange rate">
      for band, count in census.cells_in_band key band {
        <Swatch band={band} style.height="{10 + count * 90 / @most}%"/>
      }
    </div>
    <div class="scale">
      for label in ["1:16", "1:4", "1:1", "4:1", "16:1"] { <span>{label}</span> }
    </div>
    <div class="scale">
      <span class="minerals">"Minerals are cheap"</span>
      <span class="sugar">"Sugar is cheap"</span>
    </div>
  </section>
}

pub view Swatch(band: Band, ...span) {
  live hex = band_colors[band]

  <span
    class="swatch"
    style.background-color="rgb({@hex >> 16} {(@hex >> 8) & 255} {@hex & 255})"
    ...
  ></span>
}

pub view Books(census: Census) {
  <section>
    <h2>"The books" <small id="round">"round {census.round.with_commas()}"</small></h2>
    <dl class="counts">
      <div><dt>"cells alive"</dt><dd>{census.cells_alive().with_commas()}</dd></div>
      <div><dt>"live by trade alone"</dt><dd>{census.middlemen.with_commas()}</dd></div>
      <div><dt>"swaps this round"</dt><dd>{census.swaps.with_commas()}</dd></div>
    </dl>
    <dl class="books">
      <Entry label="Gathered" totals={census.gathered}/>
      <Entry label="Eaten or lost" totals={census.used}/>
      <Entry label="Held now" totals={census.held}/>
      <Entry label="Made by trade" totals={census.unexplained()}/>
    </dl>
  </section>
}

pub view Entry(label: Str, totals: Totals) {
  <div>
    <dt>{label}</dt>
    <dd class="sugar">{totals.sugar.with_commas()} <span class="sr-only">" sugar"</span></dd>
    <dd class="minerals">
      {totals.minerals.with_commas()} <span class="sr-only">" minerals"</span>
    </dd>
  </div>
}
