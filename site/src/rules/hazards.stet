// Whether some water is clear. A leg's flag, the safety boat's station and the place for a standard
// course all go by this.
import ./bay { Bay, Shoal, foreshore_patches, is_afloat, is_on_chart }
import ./geometry { Point }
import ./patch { Patch, touches }
import ./patch_proof { share_water }

// `shoals` are the marked shallows that an area includes.
pub data Hazards { shoals: List<Shoal>, meets_shore: Bool, leaves_chart: Bool }

pub fn Hazards.is_empty(self) -> Bool {
  @shoals.is_empty() and not @meets_shore and not @leaves_chart
}

// A bay with its coast traced once, since a search asks about many areas.
pub type Waters { shoals: List<Shoal>, coastline: List<Point>, foreshore: List<Patch> }

pub fn Waters.new(bay: Bay) -> Waters {
  coastline = bay.coastline()
  Waters { shoals: bay.shoals, foreshore: foreshore_patches(coastline), coastline }
}

pub fn Waters.hazards_in(self, area: Patch) -> Hazards {
  Hazards {
    shoals: @shoals.filter(shoal => touches(area, shoal.patch())),
    meets_shore: @meets_shore(area),
    leaves_chart: leaves_chart(area),
  }
}

// This stops at the first hazard, and tries the quickest tests first. An area with a corner ashore
// meets the shore too, but that's much slower to find.
pub fn Waters.is_clear(self, area: Patch) -> Bool {
  claim result == (@hazards_in(area).is_empty() and @has_corners_afloat(area))

  not leaves_chart(area)
    and not @shoals.any(shoal => touches(area, shoal.patch()))
    and @has_corners_afloat(area)
    and not @meets_shore(area)
}

fn Waters.has_corners_afloat(self, area: Patch) -> Bool {
  area.corners.all(corner => is_afloat(corner, @coastline))
}

// An area that doesn't touch the coast is either all afloat or all ashore.
fn Waters.meets_shore(self, area: Patch) -> Bool {
  claim every strip in @foreshore {
    if share_water(area, strip) { result }
  }

  @foreshore.any(strip => touches(area, strip)) or not is_afloat(area.corners[0], @coastline)
}

fn leaves_chart(area: Patch) -> Bool { not area.corners.all(is_on_chart) }
