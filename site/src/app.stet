// The page: it plays 60 rounds of trade a second, and draws the world on each frame.
import browser
import gpu
import graphics
import widgets/tooltips { Tooltips }
import ./census { Census }
import ./controls { Order }
import ./lattice
import ./panels/cell_card { CellCard }
import ./panels/figures { Books, RateKey }
import ./panels/toolbar { Toolbar }
import ./panels/top_bar { TopBar }
import ./picture/cursor { Ring }
import ./picture/picture { Overlay }
import ./portrait { Portrait }
import ./rock { Rock }
import ./world { World }

// A hidden tab gets no frames, and a slow one mustn't fall ever further behind.
const longest_frame_ms = 67.0

// The figures change this often, which is slowly enough to read.
const report_ms = 250.0

// The first rock has already been growing for this many rounds, so that there's something to see.
const head_start = 1100

var screen: HTMLCanvasElement? = none
var has_gpu: Bool? = none
var census = Census {}
var watched_cell: Portrait? = none

// A browser may take its GPU away, as after a long sleep, and then have none for a while.
task find_gpu {
  loop {
    @has_gpu = await gpu.start()
    if @has_gpu == true {
      await gpu.lost()
      @has_gpu = none
    }

    await sleep(2s)
  }
}

// The world keeps nothing on the GPU from frame to frame, so it outlasts the loss of one.
task play {
  run while @screen is some(canvas)

  var world = World(controls.scene.rock())
  world.play(head_start)
  var last_frame = await Window.next_frame(), rounds_due = 0.25, next_report = 0.0
  loop {
    now = await Window.next_frame()

    rounds_due += min(now - last_frame, longest_frame_ms) / 1000.0 * controls.rounds_per_second
    last_frame = now
    rounds = rounds_due.floor()
    rounds_due -= rounds
    if @has_gpu != true { continue }

    for order in controls.take_orders() { carry_out(edit world, order) }

    world.play(rounds.to_int_clamped(0, 100))
    if now >= next_report {
      report_on(world.rock)
      next_report = now + report_ms
    }

    graphics.resize_to_display(canvas)
    picture.draw(world, overlay(), canvas)
  }
}

fn carry_out(edit world: World, order: Order) {
  match order {
    :paint(brush, stroke) => world.paint(brush, stroke)
    :add_snail(at) => world.add_snail(at)
    :rain => world.start_shower()
    :play_one_round => world.play(1)
    :start_over(scene) => world = World(scene.rock())
  }
}

fn report_on(rock: Rock) {
  @census = Census.of(rock)
  watched = if controls.tool == :lens { lattice.cell_at(controls.glass.at) } else { none }
  @watched_cell = watched.map(cell => Portrait.of(rock, cell))
}

fn overlay() -> Overlay {
  if controls.tool == :lens { return :lens(controls.glass) }
  (some(at), some(brush)) = (controls.pointer, controls.tool.brush) else return :nothing
  :brush(Ring { at, radius: brush.reach * 0.85 })
}

view Page() {
  <main class="page dark">
    <TopBar/>
    <div class="rock">
      <canvas
        role="img"
        aria-label="A lichen on a boulder, with rivers of trade between sunny places and mineral veins"
        on.mount={@screen = element}
        on.pointerdown={controls.press(event)}
        on.pointermove={controls.move(event)}
        on.pointerup={controls.release(event)}
        on.pointercancel={controls.release(event)}
        on.pointerleave={controls.leave()}
      ></canvas>
      if @has_gpu == false {
        <p class="alert">"This page needs a browser that has WebGPU."</p>
      }
    </div>
    <Toolbar/>
    <aside class="notes">
      <p>
        "Every cell of this lichen needs both " <b class="sugar">"sugar"</b> " and "
        <b class="minerals">"minerals"</b>
        ". Neighbors swap only when both gain, and nobody plans the rivers."
      </p>
      <p class="question">{controls.scene.question}</p>
      <RateKey census={@census}/>
      <CellCard portrait={@watched_cell}/>
      <Books census={@census}/>
    </aside>
    <Tooltips/>
  </main>
}
