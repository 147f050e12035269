// What it means to add up some regions' figures, as an area does. Only claims use these.
part proofs/region_sums

import ./estimates { Figure, panelists_behind, people_in, seconds_of, Viewer }
import ./weighting { one_person }

pub spec fn in_regions(viewers: [Viewer], is_in: fn(Int) -> Bool) -> List<Viewer> {
  viewers.filter(it => is_in(it.weighted.cell.region))
}

// In millionths of a person, and for an average audience, not yet divided by the programs' length.
pub spec fn unrounded(viewers: [Viewer], figure: Figure) -> Int {
  viewers.sum(viewer => share_of(viewer, figure))
}

spec fn share_of(viewer: Viewer, figure: Figure) -> Int {
  opaque
  match figure {
    :reach => if viewer.is_reached { viewer.weighted.weight } else { 0 }
    :average_audience => viewer.weighted.weight * seconds_of(viewer, :all_modes)
  }
}

// Whether `people` is within half a person of an unrounded figure.
pub spec fn is_nearest(people: Int, exact: Int, length: Int, figure: Figure) -> Bool {
  opaque
  person = if figure is :reach { one_person } else { length * one_person }
  -person <= 2 * (exact - people * person) < person
}
