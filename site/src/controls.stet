// The viewer's settings, and the orders that wait for the next frame to carry them out.
import shading { Vec2 }
import ./barter { UpperHand }
import ./plot { Letter }
import ./plot_tool
import ./rock { Brush }
import ./scenes { Scene }
import ./stroke { Stroke }
import ./work { Work }

pub table Tool | label: Str | brush: Brush? | tip: Str {
  sun          | "Sunlight" | :sun          | "Drag to paint sunlight, where algae make sugar."
  vein         | "Vein"     | :vein         | "Drag to paint a vein, where the fungus gathers minerals."
  crack        | "Crack"    | :crack        | "Drag to crack the rock. Nothing is traded across a crack."
  snail        | "Snail"    | none          | "Tap to set down a snail, which eats whatever is in its way."
  eraser       | "Erase"    | :eraser       | "Drag to wipe away sunlight, veins and snails, and to mend cracks."
  lens         | "Lens"     | none          | "Tap or drag to look at one cell. Each pie shows a cell's sugar and minerals."
  plot         | "Plot"     | none          | "Drag from corner to corner to lay a plot, or press Enter at each corner."
}

// What the column beside the rock can show.
pub table Panel | label: Str {
  notes         | "Notes and books"
  plots         | "Plots"
}

// Something that's to be done to the world.
pub type Order =
  | paint(Brush, Stroke)
  | add_snail(Vec2)
  | rain
  | set_upper_hand(UpperHand)
  | play_one_round
  | start_over(Scene)
  | change_rock(Scene)
  | lay_plot(Stroke)
  | remove_plot(Letter)
  | count_from_now

pub var tool = Tool.sun
pub var scene = Scene.hillside
pub var upper_hand = UpperHand.neither
pub var panel = Panel.notes
pub var is_paused = false
pub var is_fast = false
pub var is_reading_help = false
pub live rounds_per_second = if @is_paused { 0.0 } else if @is_fast { 240.0 } else { 60.0 }

var orders: List<Order> = []
var work = Work()

pub fn choose(chosen: Tool) {
  if chosen != @tool { plot_tool.give_up() }
  @tool = chosen
  if chosen == :lens { @panel = :notes }
  if chosen == :plot { @panel = :plots }
}

pub fn turn_to(chosen: Panel) { @panel = chosen }

pub fn start_over() {
  // A paused rock waits at round 0, so that two runs can be set up alike.
  claim @is_paused == old @is_paused and @scene == old @scene

  plot_tool.give_up()
  give(:start_over(@scene))
}

pub fn change_rock(chosen: Scene) {
  claim @scene == chosen and not @is_paused

  (@scene, @upper_hand, @is_paused) = (chosen, :neither, false)
  plot_tool.give_up()

  // Waiting orders were meant for the old rock. Left here, one could still turn to the Plots tab.
  @orders.clear()
  give(:change_rock(chosen))
}

pub fn set_upper_hand(chosen: UpperHand) {
  @upper_hand = chosen
  give(:set_upper_hand(chosen))
}

pub fn toggle_pause() { @is_paused = not @is_paused }

pub fn toggle_speed() { @is_fast = not @is_fast }

pub fn play_one_round() {
  @is_paused = true
  give(:play_one_round)
}

pub fn paint(brush: Brush, stroke: Stroke) { give(:paint(brush, stroke)) }

pub fn add_snail(at: Vec2) { give(:add_snail(at)) }

pub fn call_for_rain() { give(:rain) }

pub fn lay_plot(drag: Stroke) { give(:lay_plot(drag)) }

pub fn remove_plot(letter: Letter) { give(:remove_plot(letter)) }

pub fn count_from_now() { give(:count_from_now) }

pub fn show_help(is_shown: Bool) { @is_reading_help = is_shown }

fn give(order: Order) {
  @work.follow(order)
  @orders.push(order)
}

// Hands over the waiting orders. Whoever carries them out then calls `finish_orders`.
pub fn take_orders() -> List<Order> { replace(edit @orders, []) }

pub fn finish_orders(plots_left: [Letter]) { @work.settle(plots_left) }

// Whether there's any painting or a plot to lose.
pub fn has_work() -> Bool { not @work.is_empty() }
