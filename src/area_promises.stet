// Promises about what an answer shows of its areas.
part of results

// An area's figure, where it's shown, is the sum of its regions' figures before rounding, to the
// nearest person. What this requires is claimed by `break_down` and `measuring.measure`.
pub proof fn area_is_sum_of_regions(
  answer: Breakdown,
  measured: Measurement,
  least: Threshold,
  asked: Areas,
  at: Size,
  area: Area,
  figure: Figure,
) {
  spec viewers = measured.viewers
  spec totals = measured.population

  require at < asked.size, asked[at] == area, has_areas(answer, measured, least, asked)
  require every viewer in viewers { estimates.seconds_of(viewer, :all_modes) <= measured.length }

  spec sum = range_list(0, totals.regions.size)
    .filter(region => area.has(totals, region))
    .sum(region => region_sums.unrounded(in_regions(viewers, i => i == region), figure))
  claim if answer.areas is some(rows) and rows[at].shown(figure) is some(people) {
    region_sums.is_nearest(people, sum, measured.length, figure)
  }

  members = in_regions(viewers, i => area.has(totals, i))
  prove members == in_regions(viewers, i => i < totals.regions.size and area.has(totals, i))
  region_sums.regions_add_up(viewers, figure, totals.regions.size, i => area.has(totals, i))
  region_sums.people_are_nearest(members, measured.length, figure)
  if answer.areas is some(rows) and rows[at].shown(figure) is some(people) {
    prove Column { measured, least, regions: answer.regions, figure }.shows(
      rows.map(it => it.shown(figure)),
      asked,
    )
    prove rows.map(it => it.shown(figure))[at] == people
    prove people == people_in(members, measured.length, figure)
      and panelists_behind(members, figure) > 0
  }
}

// Areas mustn't help anyone to work out a figure that rests on too few. What follows says so from
// the side of someone who does sums with one answer, without regard to how withholding decides.

// One figure of an answer, and what the answer was made from.
pub spec data Reading {
  answer: Breakdown,
  figure: Figure,
  measured: Measurement,
  least: Threshold,
  asked: Areas,
}

// How many times each row's figure is added. A negative number subtracts it.
pub spec data Sum { of_total: Int, of_regions: List<Int>, of_areas: List<Int> }

// If any region is left in a sum, those that are left rest on enough panelists together.
pub proof fn no_sum_rests_on_too_few(reading: Reading, sum: Sum, region: Size) {
  require reading.is_as_broken_down()
  require region < reading.answer.regions.size, reading.times_counted(region, sum) != 0

  claim reading.has_enough(i => reading.times_counted(i, sum) != 0)

  // This is why it holds: no sum can part regions that are in just the same figures, and those
  // always have enough viewers.
  inseparable_regions_count_alike(reading, sum, region)
  counted_region_is_in_a_figure(reading, sum, region)
  inseparable_regions_have_enough(reading, region)
  more_regions_have_enough(
    reading,
    i => reading.are_inseparable(region, i),
    i => reading.times_counted(i, sum) != 0,
  )
}

// What `break_down` requires and claims.
spec fn Reading.is_as_broken_down(self) -> Bool {
  areas.are_distinct(@asked)
    and is_breakdown(@answer, @measured, @least)
    and has_areas(@answer, @measured, @least, @asked)
}

// How many times a region's viewers end up in a sum, which can only use what's shown.
spec fn Reading.times_counted(self, region: Int, sum: Sum) -> Int {
  opaque
  by_total = if @shows_total() { sum.of_total } else { 0 }
  by_itself = if @shows_region(region) { sum.of_regions.get(region) else 0 } else { 0 }
  by_total + by_itself + range_list(0, @asked.size)
    .sum(at => if @shows_in_area(region, at) { sum.of_areas.get(at) else 0 } else { 0 })
}

spec fn Reading.shows_total(self) -> Bool {
  match @figure {
    :reach => @answer.total.reach is not none
    :average_audience => @answer.total.average_audience is not none
  }
}

spec fn Reading.shows_region(self, region: Int) -> Bool {
  @answer.regions.get(region) is some(row) and row.shown(@figure) is not none
}

spec fn Reading.shows_area(self, at: Int) -> Bool {
  @answer.areas is some(rows) and rows.get(at) is some(row) and row.shown(@figure) is not none
}

spec fn Reading.shows_in_area(self, region: Int, at: Int) -> Bool {
  @shows_area(at) and @asked.get(at) is some(area) and area.has(@measured.population, region)
}

spec fn Reading.has_enough(self, is_in: fn(Int) -> Bool) -> Bool {
  panelists_behind(in_regions(@measured.viewers, is_in), @figure) >= @least.panelists
}
