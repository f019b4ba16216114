// The page: it finds a GPU, and draws a frame whenever the browser is ready for one.
import browser
import gpu
import graphics
import widgets/tooltips
import ./controls/transport { Figures, Transport }
import ./lens { Lens }
import ./picture/painter { Painter }
import ./player
import ./scene { Example }
import ./world { World }

// Every loop of silk is drawn afresh in each frame, so a very large screen gets fewer pixels.
const most_pixels = 3_000_000

var screen: HTMLCanvasElement? = none
var has_gpu: Bool? = none

// A browser may take its GPU away, as after a long sleep, and then have none for a while.
task find_gpu {
  loop {
    @has_gpu = await gpu.start()
    if @has_gpu == true {
      await gpu.lost()
      @has_gpu = none
    }

    await sleep(2s)
  }
}

task play {
  run while @has_gpu == true and @screen is some(canvas)

  scene = Example.fork.scene()
  var painter = Painter.new(scene.supports), world = World.of(scene)
  var last_frame = await Window.next_frame()
  loop {
    now = await Window.next_frame()

    // A hidden tab gets no frames, so the gap is limited.
    seconds = min(now - last_frame, 250) / 1000
    last_frame = now
    if edit world is some(working) { player.advance(edit working, seconds) }
    graphics.resize_to_display(canvas, most_pixels)
    painter.draw(canvas, Lens {}, world)
  }
}

view Page() {
  <main class="dark">
    <canvas
      role="img"
      aria-label="A silkworm spinning its cocoon"
      on.mount={@screen = element}
    ></canvas>
    if @has_gpu == false {
      <p class="no-gpu" role="alert">"This page needs WebGPU."</p>
    } else {
      <div class="overlay">
        <header>
          <div class="caption">
            <h1>"Cocoon in Any Corner"</h1>
            <p role="status">{player.report.stage.sentence}</p>
            <Figures/>
          </div>
        </header>
        <footer>
          <div class="panel dock"><Transport/></div>
        </footer>
      </div>
    }
    <tooltips.Tooltips/>
  </main>
}
