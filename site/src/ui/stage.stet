// The main picture, and what the pointer does on it.
import browser
import shading { white }
import extra/gestures { Motion, Pointers }
import extra/zoomable/buttons { Buttons }
import ../picture/marks { Ring }
import ../world { World }
import ./orders
import ./viewport { Viewport }

pub var canvas: HTMLCanvasElement? = none
pub var window = Viewport {}
var pointers = Pointers()

// The page calls this before each frame, since the layout may have changed.
pub fn measure() {
  element = @canvas else return
  (@window.width, @window.height) = (F64(element.client_width), F64(element.client_height))
}

pub fn rings(seen: World) -> List<Ring> {
  [
    Ring {
      at: seen.poses[seen.followed].at,
      radius: max(1.3, @window.lens().pixel * 9),
      color: white * 1.5,
    },
  ]
}

pub view Stage(children: view()) {
  <section class="stage">
    <canvas
      id="cell"
      role="img"
      aria-label="A branching nerve cell under a fluorescence microscope, with parcels moving both ways along its fibers."
      on.mount={@canvas = element}
      on.pointerdown={@pointers.press(event)}
      on.pointermove={if @pointers.move(event) is some(motion) { @window.follow(motion) }}
      on.pointerup={
        if @pointers.lift(event) {
          orders.give(:follow_nearest(@window.place_under(event.x, event.y)))
        }
      }
      on.pointercancel={@pointers.cancel(event)}
      on.wheel.prevent={@window.follow(gestures.wheel(event, always_zooms: true))}
    ></canvas>
    <ScaleBar pixel={@window.lens().pixel}/>
    <Buttons
      can_zoom_in={@window.can_zoom_in()}
      can_zoom_out={@window.zoomed.scale > 1.0}
      on.zoom={@window.follow(Motion {
        x: @window.width / 2.0,
        y: @window.height / 2.0,
        scale: value,
      })}
    />
    children()
  </section>
}

view ScaleBar(pixel: F32) {
  micrometers = [20, 10, 5, 2].first_where(length => F32(length) / pixel <= 150) else 1

  <div class="scale-bar" style.width="{F64(F32(micrometers) / pixel)}px">"{micrometers} µm"</div>
}
