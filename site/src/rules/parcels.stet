// One parcel of cargo. Lengths are in nanometers.
import ./motors { ByTeam, Crew }
import ./points { Point, squared_distance }
import ./tracks { Site }

pub const radius = 380

// Centers stay further apart than this. It's a little over two radii, so that parcels can't touch
// partway through a move either.
pub const spacing = 780

pub const max_move = 160

// A parcel's motors can stretch this far from its center, or across a gap between fibers.
pub const reach = 1000

// `site` is where the parcel's motors stand, and `foothold` is that site's place. A free parcel
// keeps the last one that it had, since the crowded cytoplasm stops it from drifting far.
pub data Parcel { at: Point, site: Site, foothold: Point, crews: ByTeam<Crew> }

pub fn Parcel.is_attached(self) -> Bool {
  @crews.kinesin.gripping > 0 or @crews.dynein.gripping > 0
}

// Whether a move goes at all in the direction of a stride.
pub fn goes_along(from: Point, to: Point, stride_from: Point, stride_to: Point) -> Bool {
  (to.x - from.x) * (stride_to.x - stride_from.x) + (to.y - from.y) * (stride_to.y - stride_from.y)
    > 0
}

pub spec fn Parcel.is_in_place_of(self, before: Parcel) -> Bool {
  @at == before.at and @foothold == before.foothold
}
