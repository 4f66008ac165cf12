// The panel that holds the kymograph.
import browser
import ../picture/film { seconds_kept }

pub var canvas: HTMLCanvasElement? = none

pub view Kymograph() {
  <section id="kymograph" class="instrument">
    <h2>"Kymograph " <small>"the last {seconds_kept} seconds in the dashed box"</small></h2>
    <div class="screen">
      <canvas
        role="img"
        aria-label="Each parcel's place along the axon, plotted against time."
        on.mount={@canvas = element}
      ></canvas>
    </div>
    <div class="caption muted">
      <span>"← cell body"</span>
      <span>"time runs down"</span>
      <span>"tips →"</span>
    </div>
  </section>
}
