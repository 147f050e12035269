// The rows of an answer's areas, which are worked out once the rest of it is settled.
part of results

// `regions` is what the same answer shows of them, which decides what it can show of an area.
fn by_area(
  measured: Measurement,
  least: Threshold,
  asked: [Area],
  regions: [GroupResult],
) -> List<GroupResult> {
  proved require areas.are_distinct(asked)

  claim are_areas(result, measured, least, asked, regions)

  reach = Column { measured, least, regions, figure: :reach }.disclose(asked)
  average = Column { measured, least, regions, figure: :average_audience }.disclose(asked)
  List.filled_by(asked.size, i => GroupResult {
    group: asked[i].id,
    population: asked[i].people(measured.population),
    reach: reach[i],
    average_audience: average[i],
  })
}

// One figure of an answer, whose regions are settled.
data Column { measured: read Measurement, least: Threshold, regions: [GroupResult], figure: Figure }

fn Column.is_withheld(self, region: Int) -> Bool {
  @regions.get(region) is some(row) and row.shown(@figure) is none
}

fn Column.disclose(self, asked: [Area]) -> List<Int?> {
  proved require areas.are_distinct(asked)

  claim @shows(result, asked)

  Measurement { population, length, viewers, .. } = @measured
  parts = List.filled_by(@regions.size, i => {
    members = viewers.filter(it => it.weighted.cell.region == i)
    Part {
      panelists: estimates.estimate(members, length, @figure).panelists,
      is_hidden: @is_withheld(i),
      subtotal: asked.find_where(area => area.has(population, i)),
    }
  })

  subtotals = asked.map(area => {
    estimates.estimate(
      viewers.filter(it => area.has(population, it.weighted.cell.region)),
      length,
      @figure,
    )
  })

  shown = withholding.disclose_subtotals(subtotals, parts, @least)
  prove every i, area in asked {
    withholding.leaves_enough(i, shown, parts, @least) == @gives_nothing_away(area, shown, asked)
  } by {
    parts_stand_for_regions(self, parts, i, shown, asked)
  }

  shown
}

pub spec fn has_areas(
  breakdown: Breakdown,
  measured: Measurement,
  least: Threshold,
  asked: Areas?,
) -> Bool {
  listed = asked else return breakdown.areas is none
  breakdown.areas is some(rows) and are_areas(rows, measured, least, listed, breakdown.regions)
}

spec fn are_areas(
  rows: [GroupResult],
  measured: Measurement,
  least: Threshold,
  asked: [Area],
  regions: [GroupResult],
) -> Bool {
  totals = measured.population
  rows.size == asked.size
    and (every i, area in asked {
      rows[i].group == area.id
        and rows[i].population
          == totals.regions.sum(it => if area.regions.has(it.id) { it.people } else { 0 })
    })
    and every figure: Figure {
      Column { measured, least, regions, figure }.shows(rows.map(it => it.shown(figure)), asked)
    }
}

// An area is shown just if its regions have enough viewers together, and it gives nothing away.
spec fn Column.shows(self, shown: [Int?], asked: [Area]) -> Bool {
  shown.size == asked.size and every i, area in asked {
    spec members = in_regions(@measured.viewers, region => area.has(@measured.population, region))
    if panelists_behind(members, @figure) >= @least.panelists
        and @gives_nothing_away(area, shown, asked) {
      shown[i] is some(people) and people == people_in(members, @measured.length, @figure)
    } else {
      shown[i] is none
    }
  }
}

// An area whose regions are all shown tells nothing new. Any other tells the sum of its withheld
// regions, and with the total, that of the withheld regions that are in no shown area.
spec fn Column.gives_nothing_away(self, area: Area, shown: [Int?], asked: [Area]) -> Bool {
  totals = @measured.population
  (every i in 0..@regions.size { not (@is_withheld(i) and area.has(totals, i)) })
    or (@can_leave(i => area.has(totals, i))
      and @can_leave(
        i => not area.has(totals, i) and not is_in_shown_area(i, shown, asked, totals)
      ))
}

spec fn is_in_shown_area(region: Int, shown: [Int?], asked: [Area], totals: Population) -> Bool {
  any i, area in asked { shown.get(i) is some(some(_)) and area.has(totals, region) }
}

// Whether the withheld regions among those that are left, if there are any, have enough viewers.
spec fn Column.can_leave(self, is_left: fn(Int) -> Bool) -> Bool {
  members = in_regions(@measured.viewers, i => @is_withheld(i) and is_left(i))
  (every i in 0..@regions.size { not (@is_withheld(i) and is_left(i)) })
    or panelists_behind(members, @figure) >= @least.panelists
}
