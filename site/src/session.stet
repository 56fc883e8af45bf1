// The running world: it carries out the viewer's orders, keeps time, and draws each frame.
import browser
import graphics
import widgets/toasts
import ./accounts { Accounts }
import ./area { Area }
import ./census { Census }
import ./chart { Chart }
import ./controls { Order }
import ./input
import ./lattice { CellId }
import ./picture/cursor { Ring }
import ./picture/picture { Overlay }
import ./plot_tool
import ./portrait { Portrait }
import ./promises { has_same_goods }
import ./study { Outcome }
import ./world { World }

// A hidden tab gets no frames, and a slow one mustn't fall ever further behind.
const longest_frame_ms = 67.0

// The figures change this often, which is slowly enough to read.
const report_ms = 250.0

// The first rock has already been growing for this many rounds, so that there's something to see.
const head_start = 1100

pub var census = Census {}
pub var portrait: Portrait? = none
pub var plots: List<Accounts> = []
pub var chart = Chart {}

// It keeps nothing on the GPU from frame to frame, so it outlasts the loss of one. Starting a
// quarter of a round ahead stops a frame that's a hair early from playing no round at all.
pub type Session {
  world: World,
  rounds_due: F64 = 0.25,
  ms_until_report: F64 = 0.0,
  reported_cell: CellId? = none,
}

pub fn Session.new() -> Session {
  var world = World(controls.scene.rock())
  world.play(head_start)
  Session { world }
}

pub fn Session.play_frame(edit self, elapsed_ms: F64, canvas: HTMLCanvasElement) {
  @carry_out_orders()
  @rounds_due += min(elapsed_ms, longest_frame_ms) / 1000.0 * controls.rounds_per_second
  rounds = @rounds_due.floor()
  @rounds_due -= rounds
  @world.play(rounds.to_int_clamped(0, 100))

  @ms_until_report -= elapsed_ms
  if @ms_until_report <= 0.0 or input.cell_under_lens != @reported_cell {
    (@ms_until_report, @reported_cell) = (report_ms, input.cell_under_lens)
    report_on(@world)
  }

  graphics.resize_to_display(canvas)
  picture.draw(@world, overlay(), canvas)
}

fn Session.carry_out_orders(edit self) {
  orders = controls.take_orders()
  if orders.is_empty() { return }
  for order in orders { @carry_out(order) }

  controls.finish_orders(@world.study.plots.map(watched => watched.letter))
}

fn Session.carry_out(edit self, order: Order) {
  // This holds for any order that's added later, however it might reach the market.
  claim order is :play_one_round | :start_over(_) | :change_rock(_)
    or has_same_goods(@world.rock.market, old @world.rock.market)
  claim order is :paint(_, _) | :start_over(_) | :change_rock(_)
    or @world.rock.market.cracks == old @world.rock.market.cracks

  // Plots only watch.
  claim if order is :lay_plot(_) | :remove_plot(_) | :count_from_now {
    identical(@world.rock, old @world.rock)
  }

  // Changing the upper hand leaves the rock and the plots as they were. Another rock starts with
  // Neither and no plots, and nothing else touches the upper hand.
  claim match order {
    :set_upper_hand(chosen) => @world.upper_hand == chosen
      and identical(@world.rock, old @world.rock)
      and identical(@world.study.plots, old @world.study.plots)
    :change_rock(_) => @world.upper_hand == :neither and @world.study.plots.is_empty()
    else => @world.upper_hand == old @world.upper_hand
  }

  match order {
    :paint(brush, stroke) => @world.paint(brush, stroke)
    :add_snail(at) => @world.add_snail(at)
    :rain => @world.start_shower()
    :set_upper_hand(chosen) => @world.set_upper_hand(chosen)
    :play_one_round => @world.play(1)
    :start_over(scene) => @world.start_over(scene.rock())
    :change_rock(scene) => @world = World(scene.rock())
    :lay_plot(drag) => announce(@world.lay_plot(drag))
    :remove_plot(letter) => @world.remove_plot(letter)
    :count_from_now => @world.count_from_now()
  }

  // The plots' figures don't wait, so a button never acts on a plot that's no longer there.
  if order is :lay_plot(_) | :remove_plot(_) | :count_from_now | :start_over(_) | :change_rock(_) {
    @ms_until_report = 0.0
  }
}

fn announce(outcome: Outcome) {
  match outcome {
    :laid => controls.turn_to(:plots)
    :nothing_to_lay => {}
    :no_room =>
      toasts.show("There's room for three plots. Remove one to lay another.", kind: :warning)
  }
}

fn report_on(world: World) {
  @census = Census.of(world.rock)
  @portrait = input.cell_under_lens.map(cell => Portrait.of(world.rock, cell))
  @plots = world.study.plots.map(watched => Accounts.of(watched, world.rock))
  @chart = Chart.of(world.study, world.rock.round)
}

fn overlay() -> Overlay {
  if controls.tool == :lens { return :lens(input.glass) }
  at = input.pointer else return :nothing
  if controls.tool == :plot {
    ring = Ring { at, radius: 0.5 }
    corner = plot_tool.first_corner else return :brush(ring)
    return :corner(ring, Area.between(corner, at))
  }

  radius: F32 = if controls.tool.brush is some(brush) { brush.ring_radius() } else { 1.5 }
  :brush(Ring { at, radius })
}
