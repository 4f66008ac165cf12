// The main picture, and what the pointer does on it.
import browser
import shading { Vec2, white }
import extra/gestures { Motion, Pointers }
import extra/zoomable/buttons { Buttons }
import ../picture/lens { Lens }
import ../picture/marks { Ring }
import ../tools { Tool }
import ../world { World }
import ./hints { Hint }
import ./orders
import ./toolbar
import ./viewport { Viewport }

pub var canvas: HTMLCanvasElement? = none
pub var window = Viewport {}
var pointers = Pointers()
var hover: Vec2? = none

// A drag keeps the tool that it began with. `at` is where that was last used.
data Stroke { tool: Tool, at: Vec2 }

var stroke: Stroke? = none
live tool_in_hand = @stroke?.tool else toolbar.tool

// After a stroke is cut short, the rest of its drag only pans, and letting go isn't a click.
var is_cut_short = false

// Where the picture's top left corner is in the window. It moves as the page scrolls.
var corner = (0.0, 0.0)

// This comes before each frame and each of the pointer's events, since the layout may have changed.
pub fn measure() {
  element = @canvas else return
  (before, box) = (framing(), element.get_bounding_client_rect())
  @window.resize(F64(element.client_width), F64(element.client_height))
  @corner = (box.x, box.y)
  if framing() != before { cut_stroke_short() }
}

fn zoom(motion: Motion) {
  before = framing()
  @window.follow(motion)
  if framing() != before { cut_stroke_short() }
}

// This settles which place is under each of the window's pixels. A stroke joins up places, so it
// can't go on once this has changed, or it would take in some that the pointer never passed over.
fn framing() -> (Lens, (F64, F64)) { (@window.lens(), @corner) }

// A ring around the parcel in the close-up, and one that shows the size of the brush.
pub fn rings(seen: World) -> List<Ring> {
  pixel = @window.lens().pixel
  var all: List<Ring> = [
    Ring { at: seen.poses[seen.followed].at, radius: max(1.3, pixel * 9), color: white * 1.5 },
  ]
  if @tool_in_hand != :look and @hover is some(at) {
    all.push(Ring { at, radius: @tool_in_hand.radius(pixel), color: @tool_in_hand.color * 0.7 })
  }

  all
}

fn place_of(event: PointerEvent) -> Vec2 { @window.place_under(event.x, event.y) }

// One finger or the main button alone uses the tool. Any other drag moves the picture.
fn press(event: PointerEvent) {
  measure()
  end_stroke()
  @is_cut_short = false
  @pointers.press(event)
  if @pointers.count() == 1 and event.button == 0 {
    @stroke = Stroke { tool: toolbar.tool, at: place_of(event) }
  }
}

fn move(event: PointerEvent) {
  measure()

  // A browser reports a second button as a move, and not as a press.
  if holds_other_button(event) { cut_stroke_short() }
  @hover = if event.touch { none } else { place_of(event) }
  motion = @pointers.move(event) else return
  if not use_tool(place_of(event)) { @window.follow(motion) }
}

// The browser has a bit for each button that's down, and the lowest is the main one's.
fn holds_other_button(event: PointerEvent) -> Bool {
  browser.event_of(event.handle)?.as<MouseEvent>() is some(mouse) and mouse.buttons > 1
}

fn lift(event: PointerEvent) {
  measure()
  is_tap = @pointers.lift(event) and not @is_cut_short
  if is_tap and not use_tool(place_of(event)) { orders.give(:follow_nearest(place_of(event))) }
  end_stroke()
}

fn cancel(event: PointerEvent) {
  @pointers.cancel(event)
  end_stroke()
}

// Returns whether there's a tool in use.
fn use_tool(to: Vec2) -> Bool {
  held = @stroke else return false
  orders.give(held.tool.order(held.at, to, @window.lens().pixel) else return false)
  @stroke = Stroke { ..held, at: to }
  true
}

fn end_stroke() {
  if @stroke.take() is not none { orders.give(:stop_laying) }
}

fn cut_stroke_short() {
  if @stroke is not none { @is_cut_short = true }
  end_stroke()
}

pub view Stage(children: view()) {
  <section class="stage">
    <canvas
      id="cell"
      role="img"
      aria-label="A branching nerve cell under a fluorescence microscope, with parcels moving both ways along its fibers."
      on.mount={@canvas = element}
      class.looking={@tool_in_hand == :look}
      on.pointerdown={press(event)}
      on.pointermove={move(event)}
      on.pointerup={lift(event)}
      on.pointercancel={cancel(event)}
      on.pointerleave={@hover = none}
      on.contextmenu.prevent={}
      on.wheel.prevent={zoom(gestures.wheel(event, always_zooms: true))}
    ></canvas>
    <ScaleBar pixel={@window.lens().pixel}/>
    <Hint tool={toolbar.tool}/>
    <Buttons
      can_zoom_in={@window.can_zoom_in()}
      can_zoom_out={@window.zoomed.scale > 1.0}
      on.zoom={zoom(Motion { x: @window.width / 2.0, y: @window.height / 2.0, scale: value })}
    />
    children()
  </section>
}

view ScaleBar(pixel: F32) {
  micrometers = [20, 10, 5, 2].first_where(length => F32(length) / pixel <= 150) else 1

  <div class="scale-bar" style.width="{F64(F32(micrometers) / pixel)}px">"{micrometers} µm"</div>
}
