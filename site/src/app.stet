// The page: it plays 60 rounds of trade a second, and draws the world on each frame.
import browser
import gpu
import graphics
import ./picture/picture
import ./scenes
import ./world { World }

const round_ms = 1000.0 / 60.0

// The first rock has already been growing for this many rounds, so that there's something to see.
const head_start = 1100

var screen: HTMLCanvasElement? = none
var has_gpu: Bool? = none

// A browser may take its GPU away, as after a long sleep, and then have none for a while.
task find_gpu {
  loop {
    @has_gpu = await gpu.start()
    if @has_gpu == true {
      await gpu.lost()
      @has_gpu = none
    }

    await sleep(2s)
  }
}

// The world keeps nothing on the GPU from frame to frame, so it outlasts the loss of one.
task play {
  run while @screen is some(canvas)

  var world = World(scenes.hillside())
  world.play(head_start)
  var last_frame = await Window.next_frame(), rounds_due = 0.25
  loop {
    now = await Window.next_frame()

    // A hidden tab gets no frames, so the gap is limited.
    rounds_due += min((now - last_frame) / round_ms, 4.0)
    last_frame = now
    rounds = rounds_due.floor()
    rounds_due -= rounds
    if @has_gpu != true { continue }

    world.play(rounds.to_int_clamped(0, 100))
    graphics.resize_to_display(canvas)
    picture.draw(world, canvas)
  }
}

view Page() {
  <main>
    <canvas role="img" aria-label="A lichen on a boulder" on.mount={@screen = element}></canvas>
    if @has_gpu == false { <p>"This page needs WebGPU."</p> }
  </main>
}
