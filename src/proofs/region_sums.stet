part of region_sums

// Each panelist is in one region, so regions can be added up one at a time.
pub proof fn one_more_region(
  viewers: [Viewer],
  figure: Figure,
  region: Int,
  is_in: fn(Int) -> Bool,
) {
  spec before = in_regions(viewers, i => i < region and is_in(i))
  spec added = in_regions(viewers, i => i == region)
  spec after = in_regions(viewers, i => i < region + 1 and is_in(i))
  claim panelists_behind(after, figure)
    == panelists_behind(before, figure)
      + if is_in(region) { panelists_behind(added, figure) } else { 0 }

  if viewers.size > 0 {
    one_more_region(viewers[..viewers.size - 1], figure, region, is_in)
  }
}

pub proof fn regions_add_up(viewers: [Viewer], figure: Figure, count: Int, is_in: fn(Int) -> Bool) {
  claim unrounded(in_regions(viewers, i => i < count and is_in(i)), figure)
    == range_list(0, count)
      .filter(is_in)
      .sum(region => unrounded(in_regions(viewers, i => i == region), figure))

  if count > 0 {
    regions_add_up(viewers, figure, count - 1, is_in)
    one_more_share(viewers, figure, count - 1, is_in)
  }
}

proof fn one_more_share(viewers: [Viewer], figure: Figure, region: Int, is_in: fn(Int) -> Bool) {
  spec before = in_regions(viewers, i => i < region and is_in(i))
  spec added = in_regions(viewers, i => i == region)
  spec after = in_regions(viewers, i => i < region + 1 and is_in(i))
  claim unrounded(after, figure)
    == unrounded(before, figure) + if is_in(region) { unrounded(added, figure) } else { 0 }

  if viewers.size > 0 {
    one_more_share(viewers[..viewers.size - 1], figure, region, is_in)
  }
}

pub proof fn people_are_nearest(viewers: [Viewer], length: Int, figure: Figure) {
  require every viewer in viewers { seconds_of(viewer, :all_modes) <= length }

  claim if panelists_behind(viewers, figure) > 0 {
    is_nearest(people_in(viewers, length, figure), unrounded(viewers, figure), length, figure)
  }

  estimates.seconds_add_up(viewers)
  prove unrounded(viewers, :reach) == estimates.reached_weight(viewers)
  prove unrounded(viewers, :average_audience) == estimates.weighted_seconds(viewers, :all_modes)
}
