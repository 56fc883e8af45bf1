// The cell that's under the lens, and its latest swaps.
import ../barter { Units }
import ../controls
import ../portrait { Bargain, Portrait, valuation }
import ../rates { band_at, level }
import ./figures { Swatch }

pub view CellCard(portrait: Portrait?) {
  <section class="cell">
    if portrait is some(cell) {
      <h2>{cell.livelihood.title}</h2>
      <p class="muted">{cell.livelihood.story}</p>
      if cell.livelihood != :bare { <Dealings cell={cell}/> }
    } else {
      <h2>"One cell"</h2>
      if controls.tool == :lens {
        <p class="muted">"Move the lens onto the rock."</p>
      } else {
        <p class="muted">
          <button class="link" on.click={controls.choose(:lens)}>"Pick up the lens"</button>
          " to see what a cell holds, and why it agrees to each swap."
        </p>
      }
    }
  </section>
}

view Dealings(cell: Portrait) {
  <p id="holdings">
    "It holds "
    <Sugar units={cell.stock.sugar}/>
    " and "
    <Minerals units={cell.stock.minerals}/> "."
  </p>
  <p id="valuation">
    <Swatch band={band_at(level(cell.stock))}/>
    if cell.shortage is some(shortage) { {shortage.warning} } else { {valuation(cell.stock)} }
  </p>
  <ul>
    <Swapped verb="Bought" bargain={cell.bought_sugar}/>
    <Swapped verb="Sold" bargain={cell.sold_sugar}/>
  </ul>
}

view Swapped(verb: Str, bargain: Bargain?) {
  <li>
    if bargain is some(made) {
      <div>
        "{verb} " <Sugar units={made.swap.sugar}/> " for " <Minerals units={made.swap.minerals}/>
      </div>
      <small>
        "Well-being +{made.gain.with_commas()}, neighbor's +{made.neighbors_gain.with_commas()}"
      </small>
    } else {
      <div class="muted">"{verb} no sugar this round"</div>
    }
  </li>
}

view Sugar(units: Units) { <b class="sugar">"{Int(units).with_commas()} sugar"</b> }

view Minerals(units: Units) {
  <b class="minerals">{Int(units).with_noun("mineral", "minerals")}</b>
}
