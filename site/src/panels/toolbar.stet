// The tools under the rock, and the choice of upper hand.
import icons { Icon }
import ../barter { UpperHand }
import ../controls { Tool }

table icon(tool: Tool) -> icons.Drawing {
  :sun    => icons.sun
  :vein   => icons.gem
  :crack  => icons.zap
  :snail  => icons.snail
  :eraser => icons.eraser
  :lens   => icons.search
  :plot   => icons.square_dashed
}

pub view Toolbar() {
  <footer class="toolbar">
    <div class="tools" role="group" aria-label="Tools">
      for tool in Tool.all {
        <button
          class="tool-{tool.name}"
          aria-pressed={controls.tool == tool}
          on.click={controls.choose(tool)}
        >
          <Icon name={icon(tool)}/>
          {tool.label}
        </button>
      }
    </div>
    <p class="muted">{controls.tool.tip}</p>
    <UpperHandChoice/>
  </footer>
}

// These are buttons, since the arrow keys in a list would put each setting that they pass in force.
view UpperHandChoice() {
  <div class="upper-hand">
    <span id="upper-hand">"Upper hand"</span>
    <div class="segmented" role="group" aria-labelledby="upper-hand">
      for choice in UpperHand.all {
        <button
          class="small hand-{choice.name}"
          aria-pressed={controls.upper_hand == choice}
          on.click={controls.set_upper_hand(choice)}
        >
          {choice.label}
        </button>
      }
    </div>
  </div>
}
