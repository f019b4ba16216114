// The page: it finds a GPU, and draws a frame whenever the browser is ready for one.
import browser
import gpu
import graphics
import page
import shading { vec2 }
import widgets/tooltips
import ./body { Body }
import ./breed { tint_of }
import ./controls/keys { Help }
import ./controls/mark { Mark }
import ./controls/pointing
import ./controls/table_top { TableTop }
import ./controls/toolbar { Hint, Toolbar }
import ./controls/transport { Figures, Transport }
import ./controls/views { Views }
import ./framing { Area, Controls }
import ./handover { Handover, Work }
import ./looks
import ./picture/painter { Painter, Sight }
import ./player
import ./spindle
import ./studio
import ./viewer
import ./world { World }
import ./worm/survey { Prospect }

// Every loop of silk is drawn afresh in each frame, so a very large screen gets fewer pixels.
const most_pixels = 3_000_000

var has_gpu: Bool? = none

// A browser may take its GPU away, as after a long sleep, and then have none for a while.
task find_gpu {
  loop {
    @has_gpu = await gpu.start()
    if @has_gpu == true {
      await gpu.lost()
      @has_gpu = none
    }

    await sleep(2s)
  }
}

task play {
  run while @has_gpu == true and table_top.canvas is some(canvas)
  restart on studio.fresh_starts

  var painter = Painter.new(), work = Work.of(studio.scene), handover = Handover.new()
  player.take_up(work.world)
  var last_frame = await Window.next_frame(), has_drawn = false
  loop {
    now = await Window.next_frame()

    // A hidden tab gets no frames, so the gap is limited.
    seconds = min(now - last_frame, 250) / 1000
    last_frame = now

    // Until a frame has been drawn, the page's words are still about the last scene.
    if has_drawn and measure_controls() is some(controls) {
      viewer.fit(controls)
      pointing.fit(controls.window)
    }

    has_drawn = true

    scene = if work.scene == studio.scene { studio.scene } else { none }
    if edit work.world is some(working) {
      player.advance(edit working, scene, seconds)
    } else {
      player.stand_by(studio.scene.worm is not none)
    }

    if handover.step(edit work, studio.scene) {
      painter = Painter.new()
      player.carry_on(work.world)
    }

    world = work.world
    viewer.glide(world.map(shown => shown.focus().xy()), F32(seconds))
    looks.fade(F32(seconds))
    spindle.turn(F32(seconds))
    graphics.resize_to_display(canvas, most_pixels)
    painter.draw(canvas, sight_of(world, F32(now / 1000)), world)
  }
}

fn measure_controls() -> Controls? {
  Controls {
    window: (try measure("canvas")).last,
    caption: try measure(".caption"),
    toolbar: try measure(".toolbar"),
    hints: try measure(".hints"),
    dock: try measure(".dock"),
  }
}

fn measure(selector: Str) -> Area? {
  rect = try page.rect(selector)
  first = vec2(F32(rect.x), F32(rect.y))
  Area { first, last: first + vec2(F32(rect.width), F32(rect.height)) }
}

// A worm that can't begin casts about where it was put, inside a ring that shows its reach.
fn sight_of(world: World?, time: F32) -> Sight {
  stranded = if world is none { studio.scene.worm } else { none }
  Sight {
    lens: viewer.lens,
    tint: tint_of(looks.breed),
    opened: looks.opened,
    mapped: looks.mapped,
    faded: looks.faded,
    trail: player.playhead.trail(),
    turned: spindle.turned,
    lingering: player.playhead.lingering(),
    supports: studio.supports,
    highlighted: pointing.target.map(support => studio.scene.supports[support]),
    body: if stranded is some(put) { Body.lying_at(put, time: time) } else { world?.body },
    prospect: if pointing.prospect is none {
      stranded.map(put => Prospect { put, site: none })
    } else {
      pointing.prospect
    },
  }
}

view Page() {
  <main class="dark" on.keydown={keys.press(event)}>
    <TableTop/>
    if @has_gpu == false {
      <p class="no-gpu" role="alert">"This page needs WebGPU."</p>
    } else {
      <div class="overlay">
        <header>
          <div class="caption">
            <h1>"Cocoon in Any Corner"</h1>
            <p role="status">{player.status}</p>
            <Figures/>
          </div>
          <Toolbar/>
        </header>
        <footer>
          <div class="hints"><Hint/></div>
          <div class="panel dock"><Transport/><hr/><Views/></div>
        </footer>
      </div>
      <Mark/>
    }
    <Help/>
    <tooltips.Tooltips/>
  </main>
}
