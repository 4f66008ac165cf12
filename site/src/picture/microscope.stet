// Puts the picture together, and keeps the parts of it that live on the GPU.
import browser
import gpu
import graphics { Frame, RenderPass, Texture }
import shading { mix, transparent }
import ../world { World }
import ./cargo
import ./cytoplasm
import ./fibers { Piece }
import ./fringe
import ./glow
import ./kymograph
import ./lens { Lens }
import ./marks { Ring }
import ./pool { Specks }
import ./stains
import ./terminals
import ./trails { Exposure }
import ./walkers

// `cell_number` says which cell it shows, and the counts say how many of its changes the GPU has
// had.
pub type Microscope {
  cell_number: Int,
  depths: Texture,
  pieces: gpu.Buffer<Piece>,
  paint: Texture,
  specks: Specks,
  exposure: Exposure,
  disc_count: Size,
  fiber_edits: Int,
  paint_edits: Int,
  shots_plotted: Int = 0,
}

pub fn Microscope.new(seen: World) -> Microscope {
  neuron = seen.neuron
  Microscope {
    cell_number: seen.trial.number,
    depths: cytoplasm.depth_map(neuron.membrane.discs + fringe.discs()),
    pieces: gpu.Buffer.of(fibers.pieces(neuron.traffic.transport.tracks)),
    paint: stains.texture(neuron.traffic.paint),
    specks: pool.upload(neuron),
    exposure: Exposure(),
    disc_count: neuron.membrane.discs.size,
    fiber_edits: neuron.traffic.fiber_edits,
    paint_edits: neuron.traffic.paint.edits,
  }
}

pub fn Microscope.catch_up(edit self, seen: World) {
  if @cell_number != seen.trial.number { self = Microscope(seen) }

  (discs, moving) = (seen.neuron.membrane.discs[..], seen.neuron.traffic)
  if @disc_count < discs.size {
    @depths.redraw(none, (edit pass) => cytoplasm.add_discs(edit pass, discs[@disc_count..]))
    @disc_count = discs.size
  }

  if @fiber_edits != moving.fiber_edits {
    @pieces = gpu.Buffer.of(fibers.pieces(moving.transport.tracks))
    @fiber_edits = moving.fiber_edits
  }

  if @paint_edits != moving.paint.edits {
    @paint = stains.texture(moving.paint)
    @paint_edits = moving.paint.edits
  }

  @exposure.catch_up(seen.record)
}

pub fn Microscope.plot(edit self, canvas: HTMLCanvasElement, seen: World) {
  if @shots_plotted == seen.record.shots_taken() { return }
  kymograph.show(canvas, seen.record)
  @shots_plotted = seen.record.shots_taken()
}

// `stresses_fibers` dims the trails and brightens the fibers, for work on those. `rings` are drawn
// over the specimen.
pub data Options {
  shows_trails: Bool = false,
  stresses_fibers: Bool = false,
  rings: List<Ring> = [],
}

fn Options.trail_gain(self) -> F32 {
  if not @shows_trails { 0 } else if @stresses_fibers { 0.25 } else { 1 }
}

pub fn Microscope.show(
  self,
  canvas: HTMLCanvasElement,
  seen: World,
  optics: Lens,
  options: Options,
) {
  graphics.resize_to_display(canvas)
  var frame = Frame.new(canvas)
  scene = frame.render_to_texture(frame.width, frame.height, transparent, (edit pass) => {
    pass.camera = optics.camera
    @draw_specimen(edit pass, seen, optics, options)
    marks.draw(edit pass, options.rings, optics)
  })

  glow.develop(frame, scene, optics)
}

fn Microscope.draw_specimen(
  self,
  edit pass: RenderPass,
  seen: World,
  optics: Lens,
  options: Options,
) {
  trail_gain = options.trail_gain()
  pass.fill(pixel => {
    at = pixel.position_2d()
    cytoplasm.light(at, cytoplasm.depth_at(@depths, at), optics)
      + @exposure.light(at, optics) * trail_gain
      + stains.light(@paint, at, optics)
      + marks.box_dashes(at, optics)
  })

  fibers.draw(edit pass, @pieces, optics, mix(0.24, 0.09, trail_gain))
  if options.shows_trails {
    trails.draw_tails(edit pass, seen.record, seen.poses, optics)
  }

  terminals.draw(edit pass, seen, optics)
  pool.draw(edit pass, @specks, seen, optics)
  walkers.draw(edit pass, seen, optics)
  cargo.draw(edit pass, seen.poses, optics)
}
