part of results

pub proof fn more_reached_shows_no_less(
  before: Breakdown,
  after: Breakdown,
  first: Measurement,
  second: Measurement,
  least: Threshold,
  asked: Areas?,
) {
  require is_breakdown(before, first, least), is_breakdown(after, second, least)
  require has_areas(before, first, least, asked), has_areas(after, second, least, asked)
  require first.population == second.population
  require estimates.viewers_stay_reached(first.viewers, second.viewers)

  claim shows_no_less_reach(before, after)

  estimates.more_reached_never_lowers_reach(first.viewers, second.viewers)
  groups_reach_no_less(
    before.age_groups,
    after.age_groups,
    first,
    second,
    least,
    cell => cell.age_group,
  )
  groups_reach_no_less(before.regions, after.regions, first, second, least, cell => cell.region)
  if asked is some(listed) {
    areas_reach_no_less(before, after, first, second, least, listed)
  }
}

proof fn groups_reach_no_less(
  before: [GroupResult],
  after: [GroupResult],
  first: Measurement,
  second: Measurement,
  least: Threshold,
  group_of: fn(Cell) -> Size,
) {
  require are_groups(before, first, least, group_of), are_groups(after, second, least, group_of)
  require before.size == after.size, estimates.viewers_stay_reached(first.viewers, second.viewers)

  claim have_no_less_reach(before, after)

  prove every i in 0..before.size {
    people_reached(first.viewers.filter(it => group_of(it.weighted.cell) == i))
      <= people_reached(second.viewers.filter(it => group_of(it.weighted.cell) == i))
  } by {
    estimates.part_reaches_no_fewer(first.viewers, second.viewers, cell => group_of(cell) == i)
    estimates.more_reached_never_lowers_reach(
      first.viewers.filter(it => group_of(it.weighted.cell) == i),
      second.viewers.filter(it => group_of(it.weighted.cell) == i),
    )
  }
}

proof fn areas_reach_no_less(
  before: Breakdown,
  after: Breakdown,
  first: Measurement,
  second: Measurement,
  least: Threshold,
  asked: Areas,
) {
  require has_areas(before, first, least, asked), has_areas(after, second, least, asked)
  require first.population == second.population
  require estimates.viewers_stay_reached(first.viewers, second.viewers)

  claim before.areas is some(was) and after.areas is some(now) and have_no_less_reach(was, now)

  totals = first.population
  prove every area in asked {
    people_in(in_regions(first.viewers, i => area.has(totals, i)), first.length, :reach)
      <= people_in(in_regions(second.viewers, i => area.has(totals, i)), second.length, :reach)
  } by {
    estimates.part_reaches_no_fewer(
      first.viewers,
      second.viewers,
      cell => area.has(totals, cell.region),
    )
    estimates.more_reached_never_lowers_reach(
      in_regions(first.viewers, i => area.has(totals, i)),
      in_regions(second.viewers, i => area.has(totals, i)),
    )
  }
}

proof fn parts_stand_for_regions(
  column: Column,
  parts: [Part],
  at: Int,
  shown: [Int?],
  asked: [Area],
) {
  spec totals = column.measured.population

  require 0 <= at < asked.size, areas.are_distinct(asked), are_parts(parts, column)
  require every i, part in parts {
    if part.subtotal is some(j) {
      j < asked.size and asked[j].has(totals, i)
    } else {
      every area in asked { not area.has(totals, i) }
    }
  }

  claim withholding.leaves_enough(at, shown, parts, column.least)
    == column.gives_nothing_away(asked[at], shown, asked)

  // This is where it matters that no region is in two areas.
  prove every i, part in parts {
    every j, other in asked { (part.subtotal == j) == other.has(totals, i) }
  }

  area = asked[at]
  same_are_left(column, parts, it => it == at, i => area.has(totals, i))
  same_are_left(
    column,
    parts,
    it => it != at and not withholding.is_shown(it, shown),
    i => not area.has(totals, i) and not is_in_shown_area(i, shown, asked, totals),
  )
}

spec fn are_parts(parts: [Part], column: Column) -> Bool {
  parts.size == column.regions.size and every i, part in parts {
    spec members = in_regions(column.measured.viewers, it => it == i)
    part.is_hidden == column.is_withheld(i)
      and part.panelists == panelists_behind(members, column.figure)
  }
}

proof fn same_are_left(
  column: Column,
  parts: [Part],
  by_subtotal: fn(Size?) -> Bool,
  by_region: fn(Int) -> Bool,
) {
  require are_parts(parts, column)
  require every i, part in parts { by_subtotal(part.subtotal) == by_region(i) }

  claim withholding.rest_on_enough(parts, column.least, by_subtotal) == column.can_leave(by_region)

  panelists_add_up(
    parts,
    column.measured.viewers,
    column.figure,
    it => it.is_hidden and by_subtotal(it.subtotal),
    i => column.is_withheld(i) and by_region(i),
  )
}

proof fn panelists_add_up(
  parts: [Part],
  viewers: [Viewer],
  figure: Figure,
  by_part: fn(Part) -> Bool,
  by_region: fn(Int) -> Bool,
) {
  require every i, part in parts {
    by_part(part) == by_region(i)
      and part.panelists == panelists_behind(in_regions(viewers, it => it == i), figure)
  }

  claim parts.sum(it => if by_part(it) { it.panelists } else { 0 })
    == panelists_behind(in_regions(viewers, i => i < parts.size and by_region(i)), figure)

  if parts.size > 0 {
    last = parts.size - 1
    panelists_add_up(parts[..last], viewers, figure, by_part, by_region)
    region_sums.one_more_region(viewers, figure, last, by_region)
  }
}
