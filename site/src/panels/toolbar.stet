// The row of tools under the rock.
import icons { Icon }
import ../controls { Tool }

table icon(tool: Tool) -> icons.Drawing {
  :sun    => icons.sun
  :vein   => icons.gem
  :crack  => icons.zap
  :snail  => icons.snail
  :eraser => icons.eraser
  :lens   => icons.search
  :plot   => icons.square_dashed
}

pub view Toolbar() {
  <footer class="toolbar">
    <div class="tools" role="group" aria-label="Tools">
      for tool in Tool.all {
        <button
          class="tool-{tool.name}"
          aria-pressed={controls.tool == tool}
          on.click={controls.choose(tool)}
        >
          <Icon name={icon(tool)}/>
          {tool.label}
        </button>
      }
    </div>
    <p class="muted">{controls.tool.tip}</p>
  </footer>
}
