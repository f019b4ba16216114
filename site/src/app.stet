// The page: it finds a GPU, and draws a frame whenever the browser is ready for one.
import browser
import gpu
import graphics
import ./lens { Lens }
import ./picture/painter { Painter }
import ./playhead { Playhead }
import ./scene { Example }
import ./world { World }

// Every loop of silk is drawn afresh in each frame, so a very large screen gets fewer pixels.
const most_pixels = 3_000_000

var screen: HTMLCanvasElement? = none
var has_gpu: Bool? = none

// A browser may take its GPU away, as after a long sleep, and then have none for a while.
task find_gpu {
  loop {
    @has_gpu = await gpu.start()
    if @has_gpu == true {
      await gpu.lost()
      @has_gpu = none
    }

    await sleep(2s)
  }
}

task play {
  run while @has_gpu == true and @screen is some(canvas)

  scene = Example.fork.scene()
  var painter = Painter.new(scene.supports), world = World.of(scene), playhead = Playhead.at(0)
  var last_frame = await Window.next_frame()
  loop {
    now = await Window.next_frame()

    // A hidden tab gets no frames, so the gap is limited.
    seconds = min(now - last_frame, 250) / 1000
    last_frame = now
    if edit world is some(working) {
      playhead.advance(seconds, working.is_spinning(), true)
      working.show(playhead.spent, ease: playhead.head_ease(seconds))
    }

    graphics.resize_to_display(canvas, most_pixels)
    painter.draw(canvas, Lens {}, world)
  }
}

view Page() {
  <main>
    <canvas role="img" aria-label="Twigs on an indigo cloth" on.mount={@screen = element}></canvas>
    if @has_gpu == false { <p role="alert">"This page needs WebGPU."</p> }
  </main>
}
