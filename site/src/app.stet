// The page: it steps the world 60 times a second, and draws it on each frame.
import gpu
import ./cell/traffic { ticks_per_second }
import ./picture/microscope { Microscope, Options }
import ./ui/census { Census }
import ./ui/close_up { CloseUp }
import ./ui/hints
import ./ui/kymograph { Kymograph }
import ./ui/orders
import ./ui/results { Results }
import ./ui/stage { Stage }
import ./ui/toolbar { Toolbar }
import ./world { World }

var has_gpu: Bool? = none

// A hidden tab can lose one GPU and find another between two frames, so a frame clears this.
var is_gpu_new = false

// A browser may take its GPU away, as after a long sleep, and then have none for a while.
task find_gpu {
  loop {
    @has_gpu = await gpu.start()
    if @has_gpu == true {
      @is_gpu_new = true
      await gpu.lost()
      @has_gpu = none
    }

    await sleep(2s)
  }
}

task play {
  var specimen = World(1), scope: Microscope? = none
  var last_frame = await Window.next_frame(), ticks_due = 0.25
  loop {
    now = await Window.next_frame()

    // A hidden tab gets no frames, so the gap is limited.
    seconds = if toolbar.is_paused { 0.0 } else { min(now - last_frame, 100.0) / 1000.0 }
    last_frame = now
    for order in orders.collect() { specimen.obey(order) }
    toolbar.update(specimen.neuron)
    hints.update(specimen.neuron)
    results.update(specimen)
    if @has_gpu != true { continue }

    ticks_due += seconds * toolbar.speed.factor * ticks_per_second
    while ticks_due >= 1.0 {
      specimen.step()
      ticks_due -= 1.0
    }

    if replace(edit @is_gpu_new, false) { scope = Microscope(specimen) }
    if edit scope is some(ready) { draw(edit ready, specimen) }
  }
}

fn draw(edit scope: Microscope, seen: World) {
  scope.catch_up(seen)
  stage.reframe_to_layout()
  close_up.update(seen)
  census.update(seen.neuron, toolbar.is_paused)
  if stage.canvas is some(canvas) {
    options = Options {
      shows_trails: toolbar.shows_trails,
      stresses_fibers: toolbar.tool is :lay | :cut,
      rings: stage.rings(seen),
    }

    scope.show(canvas, seen, stage.window.lens(), options)
  }

  if close_up.canvas is some(canvas) {
    scope.show(canvas, seen, close_up.lens_for(canvas, seen), Options {
      rings: [close_up.ring(seen)],
    })
  }

  if kymograph.canvas is some(canvas) { scope.plot(canvas, seen) }
}

view Page() {
  <main class="dark" on.keydown={toolbar.press(event)}>
    <Toolbar/>
    <Stage>
      if @has_gpu == false { <p class="notice">"This page needs WebGPU."</p> }
    </Stage>
    <div class="panels">
      <Results/>
      <div class="instruments">
        <CloseUp/>
        <Kymograph/>
        <Census/>
      </div>
    </div>
  </main>
}
