// The main picture, and what the pointer does on it.
import browser
import shading { Vec2, white }
import extra/gestures { Motion, Pointers }
import extra/zoomable/buttons { Buttons }
import ../picture/marks { Ring }
import ../tools { Tool }
import ../world { World }
import ./hints { Hint }
import ./orders
import ./toolbar
import ./viewport { Viewport }

// What a drag is doing. `pointers` only works out how far it has gone, and whether it's a click.
type Drag =
  // One finger, or the main button alone, keeps the tool that was chosen as it was pressed. `at` is
  // where that was last used. A stroke with Look pans.
  | stroke(tool: Tool, at: Vec2)
  // Any other drag pans, and a click that uses no tool follows the nearest parcel. This is also the
  // state between drags.
  | panning
  // What's left of a stroke that couldn't go on. It pans too, but letting go isn't a click.
  | interrupted

pub var canvas: HTMLCanvasElement? = none
pub var window = Viewport {}

// Where the picture's top left corner is in the window. It moves as the page scrolls.
var corner = (0.0, 0.0)

var pointers = Pointers()
var drag = Drag.panning
var hover: Vec2? = none
live tool_in_hand = if @drag is :stroke(tool, _) { tool } else { toolbar.tool }

// This comes before each frame and each of the pointer's events, since the layout may have changed.
pub fn reframe_to_layout() {
  element = @canvas else return
  box = element.get_bounding_client_rect()
  var resized = copy @window
  resized.resize(F64(element.client_width), F64(element.client_height))
  reframe(resized, (box.x, box.y))
}

fn zoom(motion: Motion) {
  var zoomed = copy @window
  zoomed.follow(motion)
  reframe(zoomed, @corner)
}

// These settle which place is under each of the window's pixels. A stroke joins up places, so it
// can't go on once they've changed, or it would take in some that the pointer never passed over.
fn reframe(new_window: Viewport, new_corner: (F64, F64)) {
  if new_window.lens() != @window.lens() or new_corner != @corner {
    end_stroke(leaving: :interrupted)
  }

  (@window, @corner) = (new_window, new_corner)
}

// A ring around the parcel in the close-up, and one that shows the size of the brush.
pub fn rings(seen: World) -> List<Ring> {
  pixel = @window.lens().pixel
  var all: List<Ring> = [
    Ring { at: seen.poses[seen.followed].at, radius: max(1.3, pixel * 9), color: white * 1.5 },
  ]
  if @tool_in_hand != :look and @hover is some(at) {
    all.push(Ring { at, radius: @tool_in_hand.radius(pixel), color: @tool_in_hand.color * 0.7 })
  }

  all
}

fn place_of(event: PointerEvent) -> Vec2 { @window.place_under(event.x, event.y) }

fn press(event: PointerEvent) {
  reframe_to_layout()
  end_stroke(leaving: :panning)
  @pointers.press(event)
  uses_tool = @pointers.count() == 1 and event.button == 0
  @drag = if uses_tool { :stroke(toolbar.tool, place_of(event)) } else { :panning }
}

fn move(event: PointerEvent) {
  reframe_to_layout()

  // A browser reports a second button as a move, and not as a press.
  if holds_other_button(event) { end_stroke(leaving: :interrupted) }
  @hover = if event.touch { none } else { place_of(event) }
  motion = @pointers.move(event) else return
  if not use_tool(place_of(event)) { @window.follow(motion) }
}

// The browser has a bit for each button that's down, and the lowest is the main one's.
fn holds_other_button(event: PointerEvent) -> Bool {
  browser.event_of(event.handle)?.as<MouseEvent>() is some(mouse) and mouse.buttons > 1
}

fn lift(event: PointerEvent) {
  reframe_to_layout()
  is_click = @pointers.lift(event) and @drag is not :interrupted
  if is_click and not use_tool(place_of(event)) { orders.give(:follow_nearest(place_of(event))) }
  end_stroke(leaving: :panning)
}

fn cancel(event: PointerEvent) {
  @pointers.cancel(event)
  end_stroke(leaving: :panning)
}

// Returns false if there's no stroke, or its tool is Look.
fn use_tool(to: Vec2) -> Bool {
  :stroke(tool, from) = @drag else return false
  orders.give(tool.order(from, to, @window.lens().pixel) else return false)
  @drag = :stroke(tool, to)
  true
}

// Every stroke ends here. `leaving` is what the rest of its drag does.
fn end_stroke(leaving: Drag) {
  :stroke(tool, _) = @drag else return
  if tool.closing_order() is some(order) { orders.give(order) }
  @drag = leaving
}

pub view Stage(children: view()) {
  <section class="stage">
    <canvas
      id="cell"
      role="img"
      aria-label="A branching nerve cell under a fluorescence microscope, with parcels moving both ways along its fibers."
      on.mount={@canvas = element}
      class.looking={@tool_in_hand == :look}
      on.pointerdown={press(event)}
      on.pointermove={move(event)}
      on.pointerup={lift(event)}
      on.pointercancel={cancel(event)}
      on.pointerleave={@hover = none}
      on.contextmenu.prevent={}
      on.wheel.prevent={zoom(gestures.wheel(event, always_zooms: true))}
    ></canvas>
    <ScaleBar pixel={@window.lens().pixel}/>
    <Hint tool={toolbar.tool}/>
    <Buttons
      can_zoom_in={@window.can_zoom_in()}
      can_zoom_out={@window.zoomed.scale > 1.0}
      on.zoom={zoom(Motion { x: @window.width / 2.0, y: @window.height / 2.0, scale: value })}
    />
    children()
  </section>
}

view ScaleBar(pixel: F32) {
  micrometers = [20, 10, 5, 2].first_where(length => F32(length) / pixel <= 150) else 1

  <div class="scale-bar" style.width="{F64(F32(micrometers) / pixel)}px">"{micrometers} µm"</div>
}
