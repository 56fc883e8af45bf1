// The column beside the rock.
import widgets/tabs
import ../accounts { Accounts }
import ../census { Census }
import ../chart { Chart }
import ../controls { Panel }
import ../portrait { Portrait }
import ./cell_card { CellCard }
import ./figures { Books, RateKey }
import ./plots { Plots }

pub view Notes(census: Census, portrait: Portrait?, plots: [Accounts], chart: Chart) {
  <aside class="notes">
    <tabs.Tabs
      id="side"
      aria-label="Figures"
      items={Panel.all}
      selected={controls.panel}
      on.select={controls.turn_to(value)}
    >
      view label(panel) { {panel.label} }
    </tabs.Tabs>
    <tabs.Panel id="side">
      match controls.panel {
        :notes => <WholeRock census={census} portrait={portrait}/>
        :plots => {
          <p class="question">{controls.scene.question}</p>
          <Plots plots={plots} chart={chart}/>
        }
      }
    </tabs.Panel>
  </aside>
}

view WholeRock(census: Census, portrait: Portrait?) {
  <p>
    "Every cell of this lichen needs both " <b class="sugar">"sugar"</b> " and "
    <b class="minerals">"minerals"</b>
    ". Neighbors swap only when both gain, and nobody plans the rivers."
  </p>
  <p class="question">{controls.scene.question}</p>
  <p class="muted">
    "Sparks show which way the goods go. A plump cell is a rich one, and its color is its exchange rate."
  </p>
  <RateKey census={census}/>
  <CellCard portrait={portrait}/>
  <Books census={census}/>
}
