// The fibers that parcels travel on. A fiber is a row of sites that motors can grip. Its sites have
// consecutive numbers, which rise toward its plus end, and a missing number is where it stops. So
// removing a site cuts a fiber in two, and both pieces keep their direction.
import ./points { Point }

// Neighboring sites of a fiber are at most this many nanometers apart.
pub const max_site_spacing = 120

pub type Site = Int

pub type Tracks { pub readonly sites: Map<Site, Point>, next_site: Site }
  claim every site, _ in @sites { site < @next_site }
  // A number is never used again, so a cut never heals.
  claim every method {
    every site: Site {
      if (old self).has_used(site) {
        @has_used(site) and (not @sites.has(site) or (old @sites).has(site))
      }
    }
  }
  // A fiber has no gaps in it.
  claim every site, at in @sites {
    if @sites.get(site + 1) is some(next) { at.is_within(max_site_spacing, next) }
  }

pub fn Tracks.new() -> Tracks { Tracks { sites: Map(), next_site: 0 } }

// Whether this number was ever a site's, or the gap between two fibers.
pub spec fn Tracks.has_used(self, site: Site) -> Bool { site < @next_site }

// Whether a site at this place could be the next one of the newest fiber.
pub spec fn Tracks.could_extend_to(self, at: Point) -> Bool {
  @sites.get(@next_site - 1) is some(end) and end.is_within(max_site_spacing, at)
}

// Whether every other site is where it was.
pub spec fn Tracks.differs_only_in(self, site: Site, before: Tracks) -> Bool {
  every other: Site {
    other == site or @sites.get(other) == before.sites.get(other)
  }
}

// Adds a site to the plus end of the newest fiber. It begins another fiber if it's asked to, or if
// that end is too far away.
pub fn Tracks.add(edit self, at: Point, begins_fiber: Bool) -> Site {
  claim not (old @sites).has(result) and @sites.get(result) == at
  claim @differs_only_in(result, old self) and not @sites.has(result + 1)
  claim @sites.has(result - 1) == (not begins_fiber and (old self).could_extend_to(at))

  is_near_end = @sites.get(@next_site - 1) is some(end) and end.is_within(max_site_spacing, at)
  site = if is_near_end and not begins_fiber { @next_site } else { @next_site + 1 }
  @sites[site] = at
  @next_site = site + 1
  site
}

pub fn Tracks.remove(edit self, site: Site) {
  claim not @sites.has(site) and @differs_only_in(site, old self)

  _ = @sites.swap_remove(site)
}

// The site that's `count` along from this one, or the fiber's end if that comes first. A negative
// count goes toward the minus end. A site that's been cut is on no fiber, and leads nowhere.
pub fn Tracks.along(self, site: Site, count: Int) -> Site {
  claim min(site, site + count) <= result <= max(site, site + count)
  claim result == site
    or every passed in min(site, result)..=max(site, result) { @sites.has(passed) }
  claim if @sites.has(site) {
    result == site + count or not @sites.has(result + count.sign())
  }

  if not @sites.has(site) { return site }
  var reached = site
  while reached != site + count and @sites.has(reached + count.sign()) { reached += count.sign() }
  reached
}
