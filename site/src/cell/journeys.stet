// Where a parcel is trying to go, and whether it has a load. The two are separate, since a blockage
// can turn a parcel round whether it's loaded or empty.
import ../rules/motors { Team }

pub table Errand | favored: Team {
  outward        | :kinesin
  homeward       | :dynein
}

// Where in the cell a parcel is. A tip is given by its index in the membrane's list.
pub type Region = body | tip(Size) | between

// Whether a parcel has a load once it has been here.
pub spec fn Region.leaves_loaded(self, was_loaded: Bool) -> Bool {
  self == :body or (self == :between and was_loaded)
}

// `served` lists the tips that it has delivered to since it was last in the cell body.
pub type Journey {
  pub readonly errand: Errand,
  pub readonly is_loaded: Bool,
  pub is_stuck: Bool = false,
  served: ProofOnly<List<Size>> = proof_only([]),
}
  // No parcel delivers twice without being in the cell body in between.
  claim @served.size <= 1
  claim if @is_loaded { @served.size == 0 }

// In a fresh cell, the parcels that are on their way out begin with a load.
pub fn Journey.new(errand: Errand) -> Journey {
  claim result.errand == errand and result.is_loaded == (errand == :outward)

  Journey { errand, is_loaded: errand == :outward }
}

// Returns the tip that gets the parcel's load, if one does.
pub fn Journey.visit(edit self, region: Region) -> Size? {
  claim every tip: Size { (result == tip) == (old @is_loaded and region == :tip(tip)) }
  claim @is_loaded == (region == :body or (old @is_loaded and result is none))
  claim if result is some(tip) {
    @served == old @served + [tip]
  } else {
    region == :body or @served == old @served
  }

  claim match region {
    :body if not old @is_stuck => @errand.favored == :kinesin
    :tip(_) => @errand.favored == :dynein
    else => @errand == old @errand
  }

  match region {
    :body => {
      // A stuck parcel may be backing out of a heap, and mustn't be sent into it again.
      if not @is_stuck { @errand = :outward }
      @is_loaded = true
      @served = proof_only([])
    }
    :tip(tip) => {
      @errand = :homeward
      if @is_loaded {
        @is_loaded = false
        @served = proof_only(@served + [tip])
        return tip
      }
    }
    :between => {}
  }

  none
}

pub fn Journey.turn_back(edit self) {
  claim @errand != old @errand and @is_loaded == old @is_loaded and @served == old @served

  @errand = if @errand == :outward { :homeward } else { :outward }
}
