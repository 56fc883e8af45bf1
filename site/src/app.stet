// The page: it finds a GPU, runs the world on each frame, and lays out the panels around it.
import browser
import gpu
import widgets/dialog { ConfirmDialog }
import widgets/toasts { ToastList }
import widgets/tooltips { Tooltips }
import ./controls
import ./input
import ./keys
import ./market { Market }
import ./panels/help { Help }
import ./panels/notes { Notes }
import ./panels/toolbar { Toolbar }
import ./panels/top_bar { TopBar }
import ./rock { Rock }
import ./session { Session }
import ./viewport { Viewport }

// Whatever a control does, goods only change in a round, and a crack only comes or goes by a brush.
// The claims of those two functions then cover the whole page.
claim never uses Market.trade except [Rock.play_round]
claim never uses Market.gather except [Rock.play_round]
claim never uses Market.use_up except [Rock.play_round]
claim never uses Market.set_crack except [Rock.paint]

// No control changes the rock until the viewer has agreed, unless there's no work to lose.
claim before controls.change_rock(_) {
  controls.has_work returned false or dialog.confirm returned true
}

// The picture, the pointer and the keys all go by the canvas's pixels, so they agree on its turn.
claim never uses Viewport.new except [Viewport.of]

var screen: HTMLCanvasElement? = none
var has_gpu: Bool? = none

// A browser may take its GPU away, as after a long sleep, and then have none for a while.
task find_gpu {
  loop {
    @has_gpu = await gpu.start()
    if @has_gpu == true {
      await gpu.lost()
      @has_gpu = none
    }

    await sleep(2s)
  }
}

task play {
  run while @screen is some(canvas)

  var running = Session()
  var last_frame = await Window.next_frame()
  loop {
    now = await Window.next_frame()
    if @has_gpu == true { running.play_frame(now - last_frame, canvas) }
    last_frame = now
  }
}

fn screen_viewport() -> Viewport {
  Viewport.of(@screen else panic("the canvas hears no event until it's mounted"))
}

view Page() {
  <main class="page dark" on.keydown={keys.press(event)}>
    <TopBar/>
    <div class="rock">
      <canvas
        role="img"
        aria-label="A lichen on a boulder, with rivers of trade between sunny places and mineral veins"
        tabindex="0"
        on.mount={@screen = element}
        on.keydown={input.steer(event, screen_viewport())}
        on.pointerdown={input.press(event, screen_viewport())}
        on.pointermove={input.move(event, screen_viewport())}
        on.pointerup={input.release(event, screen_viewport())}
        on.pointercancel={input.cancel(event)}
        on.pointerleave={input.leave()}
      ></canvas>
      if @has_gpu == false {
        <p class="alert">"This page needs a browser that has WebGPU."</p>
      }
    </div>
    <Toolbar/>
    <Notes
      census={session.census}
      portrait={session.portrait}
      plots={session.plots}
      chart={session.chart}
    />
    if controls.is_reading_help { <Help on.close={controls.show_help(false)}/> }
    <ConfirmDialog/>
    <ToastList/>
    <Tooltips/>
  </main>
}
