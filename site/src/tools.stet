// What the pointer can do to the cell.
import icons
import shading { Rgb, Vec2, white }
import ./cell/cell { blocking_cut_radius }
import ./picture/dyes
import ./world { Order }

pub table Tool   | label: Str       | icon: icons.Drawing | color: Rgb {
  look           | "Look"           | icons.microscope    | white
  lay            | "Lay"            | icons.spline        | dyes.tubulin
  cut            | "Cut"            | icons.scissors      | dyes.stalled
  loosen_kinesin | "Loosen kinesin" | icons.brush         | dyes.kinesin
  loosen_dynein  | "Loosen dynein"  | icons.brush         | dyes.dynein
  wash           | "Wash"           | icons.droplets      | white
}

pub table hint(tool: Tool) -> Str {
  :look           => "Click a parcel to follow it. Scroll or pinch to zoom in on its motors."
  :lay            => "Drag from inside the cell to lay a fiber that way. Go past the edge to grow a branch."
  :cut            => "Drag across fibers to cut them. No parcel can cross a gap wider than 1 µm."
  :loosen_kinesin => "Paint where kinesin slips, and watch parcels get pulled back."
  :loosen_dynein  => "Paint where dynein slips, and watch parcels fail to get home."
  :wash           => "Drag over a patch to wash it away."
}

// A patch has a soft edge, so a dab that was any smaller would be too faint to work.
const least_patch_radius: F32 = 1.8

// A brush keeps its size on the screen as the picture is zoomed, until it would be too fine to
// work. These limits are the tools' own, and the cell itself takes a brush of any size.
pub fn Tool.radius(self, pixel: F32) -> F32 {
  match self {
    :look | :lay => pixel * 4
    :cut => max(pixel * 8, blocking_cut_radius)
    :loosen_kinesin | :loosen_dynein | :wash => max(pixel * 20, least_patch_radius)
  }
}

// What a drag with this tool asks for. It's none for one that only moves the picture.
pub fn Tool.order(self, from: Vec2, to: Vec2, pixel: F32) -> Order? {
  // Cut is at least 1.2 µm wide, which is more than a parcel can reach across.
  claim if self == :cut and not pixel.is_nan() {
    result is some(:brush(:cut, _, _, half_width)) and half_width >= 0.6
  }

  radius = @radius(pixel)
  match self {
    :look => none
    :lay => :lay(from, to)
    :cut => :brush(:cut, from, to, radius)
    :loosen_kinesin => :brush(:loosen(:kinesin), from, to, radius)
    :loosen_dynein => :brush(:loosen(:dynein), from, to, radius)
    :wash => :brush(:wash, from, to, radius)
  }
}

// What the end of a stroke asks for. Only a fiber has anything left to do by then.
pub fn Tool.closing_order(self) -> Order? {
  if self == :lay { :stop_laying } else { none }
}
