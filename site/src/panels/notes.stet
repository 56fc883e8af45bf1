// The column beside the rock.
import ../census { Census }
import ../controls
import ../portrait { Portrait }
import ./cell_card { CellCard }
import ./figures { Books, RateKey }

pub view Notes(census: Census, portrait: Portrait?) {
  <aside class="notes">
    <p>
      "Every cell of this lichen needs both " <b class="sugar">"sugar"</b> " and "
      <b class="minerals">"minerals"</b>
      ". Neighbors swap only when both gain, and nobody plans the rivers."
    </p>
    <p class="question">{controls.scene.question}</p>
    <p class="muted">
      "Sparks show which way the goods go. A plump cell is a rich one, and its color is its exchange rate."
    </p>
    <RateKey census={census}/>
    <CellCard portrait={portrait}/>
    <Books census={census}/>
  </aside>
}
