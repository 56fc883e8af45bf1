// What the viewer has chosen and done. The page's loop collects it on each frame.
import shading { Vec2, vec2 }
import ./accounts { Accounts }
import ./barter { UpperHand }
import ./lattice { CellId, cell_at, extent }
import ./lens { Lens }
import ./plot { Letter }
import ./rock { Brush }
import ./scenes { Scene }
import ./stroke { Stroke }
import ./study { marks_out_plot }
import ./viewport { Viewport }

pub table Tool | label: Str | brush: Brush? | tip: Str {
  sun          | "Sunlight" | :sun          | "Drag to paint sunlight, where algae make sugar."
  vein         | "Vein"     | :vein         | "Drag to paint a vein, where the fungus gathers minerals."
  crack        | "Crack"    | :crack        | "Drag to crack the rock. Nothing is traded across a crack."
  snail        | "Snail"    | none          | "Tap to set down a snail, which eats whatever is in its way."
  eraser       | "Erase"    | :eraser       | "Drag to wipe away sunlight, veins and snails, and to mend cracks."
  lens         | "Lens"     | none          | "Tap or drag to look at one cell. Each pie shows a cell's sugar and minerals."
  plot         | "Plot"     | none          | "Drag from corner to corner to lay a plot, or press Enter at each corner."
}

// What the column beside the rock can show.
pub table Panel | label: Str {
  notes         | "Notes and books"
  plots         | "Plots"
}

// Something that's to be done to the world.
pub type Order =
  | paint(Brush, Stroke)
  | add_snail(Vec2)
  | rain
  | set_upper_hand(UpperHand)
  | play_one_round
  | start_over(Scene)
  | lay_plot(Stroke)
  | remove_plot(Letter)
  | count_from_now

pub var tool = Tool.sun
pub var glass = Lens { at: vec2(40, 35) }
pub var scene = Scene.hillside
pub var upper_hand = UpperHand.neither
pub var panel = Panel.notes
pub var is_paused = false
pub var is_fast = false
pub var is_reading_help = false
pub live rounds_per_second = if @is_paused { 0.0 } else if @is_fast { 240.0 } else { 60.0 }
pub live cell_under_lens: CellId? = if @tool == :lens { cell_at(@glass.at) } else { none }

// The place on the rock that the pointer is over.
pub var pointer: Vec2? = none

// Where the plot that's being laid was begun.
pub var first_corner: Vec2? = none

// The id of the pointer that's drawing. A second finger is ignored.
var pen: Int? = none
var orders: List<Order> = []

// Whether a brush has been used since the rock last started.
var is_painted = false

pub fn choose(chosen: Tool) {
  if chosen != @tool { @first_corner = none }
  @tool = chosen
  if chosen == :lens { @panel = :notes }
  if chosen == :plot { @panel = :plots }
}

pub fn turn_to(chosen: Panel) { @panel = chosen }

pub fn start_over() {
  // A paused rock waits at round 0, so that two runs can be set up alike.
  claim @is_paused == old @is_paused and @scene == old @scene

  (@first_corner, @is_painted) = (none, false)
  @orders.push(:start_over(@scene))
}

// Whether there's any painting or a plot to lose. `plots` are those of the latest frame, so this
// allows for the orders that are waiting for the next.
pub fn has_work(plots: [Accounts]) -> Bool {
  @is_painted
    or plots.any(shown => not @orders.has(:remove_plot(shown.letter)))
    or @orders.any(order => order is :lay_plot(drag) and marks_out_plot(drag))
}

pub fn change_rock(chosen: Scene) {
  claim @scene == chosen and not @is_paused

  (@scene, @is_paused) = (chosen, false)
  @orders = Letter.all.map(letter => Order.remove_plot(letter))
  set_upper_hand(:neither)
  start_over()
}

pub fn set_upper_hand(chosen: UpperHand) {
  @upper_hand = chosen
  @orders.push(:set_upper_hand(chosen))
}

pub fn toggle_pause() { @is_paused = not @is_paused }

pub fn toggle_speed() { @is_fast = not @is_fast }

pub fn play_one_round() {
  @is_paused = true
  @orders.push(:play_one_round)
}

pub fn call_for_rain() { @orders.push(:rain) }

pub fn remove_plot(letter: Letter) { @orders.push(:remove_plot(letter)) }

pub fn count_from_now() { @orders.push(:count_from_now) }

pub fn show_help(is_shown: Bool) { @is_reading_help = is_shown }

pub fn take_orders() -> List<Order> { replace(edit @orders, []) }

pub fn press(event: PointerEvent, viewport: Viewport) {
  if event.button != 0 or @pen is not none { return }
  @pen = event.id
  tap(place_of(event, viewport))
}

pub fn move(event: PointerEvent, viewport: Viewport) {
  if @pen is some(id) and id != event.id { return }
  at = place_of(event, viewport)
  if @pen is not none { draw(Stroke { from: @pointer else at, to: at }) }
  @pointer = at
}

pub fn release(event: PointerEvent, viewport: Viewport) {
  if @pen != event.id { return }
  @pen = none
  finish_plot(place_of(event, viewport))
}

// The browser has taken the pointer away, so the viewer never chose a second corner.
pub fn cancel(event: PointerEvent) {
  if @pen == event.id { (@pen, @first_corner) = (none, none) }
}

pub fn leave() {
  if @pen is none { @pointer = none }
}

// The arrow keys move the pointer, and draw if Shift is held. Enter taps, or else finishes a plot.
pub fn steer(event: KeyEvent, viewport: Viewport) {
  from = if @tool == :lens { @glass.at } else { @pointer else extent / 2 }
  if event.key == "Escape" { @first_corner = none }
  if event.key == "Enter" {
    return if @first_corner is none { tap(from) } else { finish_plot(from) }
  }

  step = viewport.upright(arrow_step(event.key) else return)
  event.prevent_default()
  if @tool == :lens {
    @glass.step(step)
    @pointer = @glass.at
  } else {
    to = (from + step).max(Vec2.zero()).min(extent)
    if event.shift { draw(Stroke { from, to }) }
    if event.shift and @tool == :plot and @first_corner is none { @first_corner = from }
    @pointer = to
  }
}

table arrow_step(key_name: Str) -> Vec2? {
  "ArrowLeft"  => vec2(-1, 0)
  "ArrowRight" => vec2(1, 0)
  "ArrowUp"    => vec2(0, -1)
  "ArrowDown"  => vec2(0, 1)
  else         => none
}

fn tap(at: Vec2) {
  @pointer = at
  match @tool {
    :lens => @glass.center_on(at)
    :snail => @orders.push(:add_snail(at))
    :plot => @first_corner = at
    else => draw(Stroke.dot(at))
  }
}

fn finish_plot(to: Vec2) {
  if @first_corner.take() is some(from) { @orders.push(:lay_plot(Stroke { from, to })) }
}

fn draw(stroke: Stroke) {
  if @tool == :lens { @glass.slide(stroke.to - stroke.from) }
  if @tool.brush is some(brush) {
    @orders.push(:paint(brush, stroke))
    @is_painted = true
  }
}

fn place_of(event: PointerEvent, viewport: Viewport) -> Vec2 {
  size = vec2(F32(max(event.width, 1)), F32(max(event.height, 1)))
  viewport.place_at(vec2(F32(event.x), F32(event.y)) / size)
}
