// The page: it steps the world 60 times a second, and draws it on each frame.
import browser
import gpu
import graphics
import shading { vec2 }
import ./cell/places { slide }
import ./cell/traffic { ticks_per_second }
import ./picture/lens { Lens }
import ./picture/microscope { Microscope }
import ./world { World }

var screen: HTMLCanvasElement? = none
var has_gpu: Bool? = none

// A browser may take its GPU away, as after a long sleep, and then have none for a while.
task find_gpu {
  loop {
    @has_gpu = await gpu.start()
    if @has_gpu == true {
      await gpu.lost()
      @has_gpu = none
    }

    await sleep(2s)
  }
}

task play {
  run while @has_gpu == true and @screen is some(canvas)

  var world = World(1)
  var scope = Microscope(world.neuron)
  var last_frame = await Window.next_frame(), ticks_due = 0.25
  loop {
    now = await Window.next_frame()

    // A hidden tab gets no frames, so the gap is limited.
    ticks_due += min(now - last_frame, 100.0) / 1000.0 * ticks_per_second
    last_frame = now
    while ticks_due >= 1.0 {
      world.step()
      ticks_due -= 1.0
    }

    scope.catch_up(world)
    graphics.resize_to_display(canvas)
    window = vec2(F32(canvas.client_width), F32(canvas.client_height))
    scope.show(canvas, world, Lens.around(slide / 2, window, (slide / window).max_abs_component()))
  }
}

view Page() {
  <main>
    <canvas
      role="img"
      aria-label="A nerve cell, with parcels moving along its fibers."
      on.mount={@screen = element}
    ></canvas>
    if @has_gpu == false { <p>"This page needs WebGPU."</p> }
  </main>
}
