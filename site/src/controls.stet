// The viewer's settings, and the orders that wait for the next frame to carry them out.
import shading { Vec2 }
import ./accounts { Accounts }
import ./barter { UpperHand }
import ./plot { Letter }
import ./plot_tool
import ./rock { Brush }
import ./scenes { Scene }
import ./stroke { Stroke }
import ./study { marks_out_plot }

pub table Tool | label: Str | brush: Brush? | tip: Str {
  sun          | "Sunlight" | :sun          | "Drag to paint sunlight, where algae make sugar."
  vein         | "Vein"     | :vein         | "Drag to paint a vein, where the fungus gathers minerals."
  crack        | "Crack"    | :crack        | "Drag to crack the rock. Nothing is traded across a crack."
  snail        | "Snail"    | none          | "Tap to set down a snail, which eats whatever is in its way."
  eraser       | "Erase"    | :eraser       | "Drag to wipe away sunlight, veins and snails, and to mend cracks."
  lens         | "Lens"     | none          | "Tap or drag to look at one cell. Each pie shows a cell's sugar and minerals."
  plot         | "Plot"     | none          | "Drag from corner to corner to lay a plot, or press Enter at each corner."
}

// What the column beside the rock can show.
pub table Panel | label: Str {
  notes         | "Notes and books"
  plots         | "Plots"
}

// Something that's to be done to the world.
pub type Order =
  | paint(Brush, Stroke)
  | add_snail(Vec2)
  | rain
  | set_upper_hand(UpperHand)
  | play_one_round
  | start_over(Scene)
  | change_rock(Scene)
  | lay_plot(Stroke)
  | remove_plot(Letter)
  | count_from_now

pub var tool = Tool.sun
pub var scene = Scene.hillside
pub var upper_hand = UpperHand.neither
pub var panel = Panel.notes
pub var is_paused = false
pub var is_fast = false
pub var is_reading_help = false
pub live rounds_per_second = if @is_paused { 0.0 } else if @is_fast { 240.0 } else { 60.0 }

var orders: List<Order> = []

// Whether a brush has been used since the rock last started.
var is_painted = false

pub fn choose(chosen: Tool) {
  if chosen != @tool { plot_tool.give_up() }
  @tool = chosen
  if chosen == :lens { @panel = :notes }
  if chosen == :plot { @panel = :plots }
}

pub fn turn_to(chosen: Panel) { @panel = chosen }

pub fn start_over() {
  // A paused rock waits at round 0, so that two runs can be set up alike.
  claim @is_paused == old @is_paused and @scene == old @scene

  plot_tool.give_up()
  @is_painted = false
  @orders.push(:start_over(@scene))
}

// Whether there's any painting or a plot to lose. `plots` are those of the latest frame, so this
// allows for the orders that are waiting for the next.
pub fn has_work(plots: [Accounts]) -> Bool {
  @is_painted
    or plots.any(
      shown => not @orders.any(
        order => order is :change_rock(_) or order == :remove_plot(shown.letter)
      )
    )
    or @orders.any(order => order is :lay_plot(drag) and marks_out_plot(drag))
}

pub fn change_rock(chosen: Scene) {
  claim @scene == chosen and not @is_paused

  (@scene, @upper_hand, @is_paused) = (chosen, :neither, false)
  plot_tool.give_up()
  @is_painted = false

  // Any waiting orders were for the old rock. A plot among them would still turn to the Plots tab.
  @orders.clear()
  @orders.push(:change_rock(chosen))
}

pub fn set_upper_hand(chosen: UpperHand) {
  @upper_hand = chosen
  @orders.push(:set_upper_hand(chosen))
}

pub fn toggle_pause() { @is_paused = not @is_paused }

pub fn toggle_speed() { @is_fast = not @is_fast }

pub fn play_one_round() {
  @is_paused = true
  @orders.push(:play_one_round)
}

pub fn paint(brush: Brush, stroke: Stroke) {
  @orders.push(:paint(brush, stroke))
  @is_painted = true
}

pub fn add_snail(at: Vec2) { @orders.push(:add_snail(at)) }

pub fn call_for_rain() { @orders.push(:rain) }

pub fn lay_plot(drag: Stroke) { @orders.push(:lay_plot(drag)) }

pub fn remove_plot(letter: Letter) { @orders.push(:remove_plot(letter)) }

pub fn count_from_now() { @orders.push(:count_from_now) }

pub fn show_help(is_shown: Bool) { @is_reading_help = is_shown }

pub fn take_orders() -> List<Order> { replace(edit @orders, []) }
