// Turns the mouse, fingers and keys on the rock into gestures, and gives those to the tool in hand.
import shading { Vec2, vec2 }
import ./controls
import ./gesture { Gesture }
import ./lattice { CellId, cell_at, extent }
import ./lens { Lens }
import ./plot_tool
import ./stroke { Stroke }
import ./viewport { Viewport }

// The place on the rock that the pointer is over.
pub var pointer: Vec2? = none

pub var glass = Lens { at: vec2(40, 35) }
pub live cell_under_lens: CellId? = if controls.tool == :lens { cell_at(@glass.at) } else { none }

// The id of the pointer that's drawing. A second finger is ignored.
var pen: Int? = none

pub fn press(event: PointerEvent, viewport: Viewport) {
  if event.button != 0 or @pen is not none { return }
  @pen = event.id
  press_at(place_of(event, viewport))
}

pub fn move(event: PointerEvent, viewport: Viewport) {
  if @pen is some(id) and id != event.id { return }
  at = place_of(event, viewport)
  if @pen is not none { use_tool(:drag(Stroke { from: @pointer else at, to: at })) }
  @pointer = at
}

pub fn release(event: PointerEvent, viewport: Viewport) {
  if @pen != event.id { return }
  @pen = none
  use_tool(:release(place_of(event, viewport)))
}

// The browser has taken the pointer away, so the viewer never chose a second corner.
pub fn cancel(event: PointerEvent) {
  if @pen != event.id { return }
  @pen = none
  plot_tool.give_up()
}

pub fn leave() {
  if @pen is none { @pointer = none }
}

// The arrow keys move the pointer, and draw if Shift is held. Enter taps, or else finishes a plot.
pub fn steer(event: KeyEvent, viewport: Viewport) {
  from = if controls.tool == :lens { @glass.at } else { @pointer else extent / 2 }
  if event.key == "Escape" { plot_tool.give_up() }
  if event.key == "Enter" {
    return if plot_tool.first_corner is none { press_at(from) } else { use_tool(:release(from)) }
  }

  step = viewport.upright(arrow_step(event.key) else return)
  event.prevent_default()
  if controls.tool == :lens {
    @glass.step(step)
    @pointer = @glass.at
  } else {
    to = (from + step).max(Vec2.zero()).min(extent)
    if event.shift { use_tool(:shift_arrow(Stroke { from, to })) }
    @pointer = to
  }
}

table arrow_step(key_name: Str) -> Vec2? {
  "ArrowLeft"  => vec2(-1, 0)
  "ArrowRight" => vec2(1, 0)
  "ArrowUp"    => vec2(0, -1)
  "ArrowDown"  => vec2(0, 1)
  else         => none
}

fn press_at(at: Vec2) {
  @pointer = at
  use_tool(:press(at))
}

fn use_tool(gesture: Gesture) {
  if controls.tool.brush is some(brush) {
    if gesture.stroke() is some(stroke) { controls.paint(brush, stroke) }
    return
  }

  match (controls.tool, gesture) {
    (:snail, :press(at)) => controls.add_snail(at)
    (:lens, :press(at)) => @glass.center_on(at)
    (:lens, :drag(stroke)) => @glass.slide(stroke.to - stroke.from)
    (:plot, _) => if plot_tool.follow(gesture) is some(drag) { controls.lay_plot(drag) }
    else => {}
  }
}

fn place_of(event: PointerEvent, viewport: Viewport) -> Vec2 {
  size = vec2(F32(max(event.width, 1)), F32(max(event.height, 1)))
  viewport.place_at(vec2(F32(event.x), F32(event.y)) / size)
}
