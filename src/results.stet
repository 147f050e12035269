// The results that are sent to people. Every figure here passes through withholding.stet.
part area_results, area_promises, proofs/results, proofs/area_promises

import json { Json }
import ./areas { Area, Areas }
import ./estimates {
  average_people, Estimate, Figure, panelists_behind, people_in, panelists_reached,
  panelists_watching, people_reached, Viewer,
}
import ./groups { Grouping }
import ./matching { Counted }
import ./measuring { Measurement }
import ./population { Population }
import ./region_sums { in_regions }
import ./weighting { Cell }
import ./withholding { are_disclosed, is_disclosed, Part, Threshold }

// These add up to the average audience, apart from rounding.
pub data ByMode { live: Int?, repeat: Int?, catch_up: Int? }
pub ByMode is Json { writes_null = true }

pub data Summary {
  program_seconds: Int,
  population: Int,
  reach: Int?,
  average_audience: Int?,
  average_by_mode: ByMode,
}

pub Summary is Json { writes_null = true }

pub data GroupResult { group: Text, population: Int, reach: Int?, average_audience: Int? }
pub GroupResult is Json { writes_null = true }

fn GroupResult.shown(self, figure: Figure) -> Int? {
  match figure {
    :reach => @reach
    :average_audience => @average_audience
  }
}

pub data Breakdown is Json {
  total: Summary,
  age_groups: List<GroupResult>,
  regions: List<GroupResult>,
  areas: List<GroupResult>?,  // Left out of the reply unless they were asked for.
}

pub fn summarize(measured: Measurement, least: Threshold) -> Summary {
  claim is_summary(result, measured, least)

  Measurement { population, length, viewers, .. } = measured
  average_audience = withholding.disclose(estimates.average(viewers, length, :all_modes), least)
  Summary {
    program_seconds: length,
    population: population.people(),
    reach: withholding.disclose(estimates.reach(viewers), least),
    average_audience,
    average_by_mode: if average_audience is none {
      ByMode { live: none, repeat: none, catch_up: none }
    } else {
      by_mode(measured, least)
    },
  }
}

pub spec fn is_summary(summary: Summary, measured: Measurement, least: Threshold) -> Bool {
  Measurement { population, length, viewers, .. } = measured
  modes = summary.average_by_mode
  summary.program_seconds == length
    and summary.population == population.age_groups.sum(group => group.people)
    and is_disclosed(summary.reach, people_reached(viewers), panelists_reached(viewers), least)
    and is_disclosed(
      summary.average_audience,
      average_people(viewers, length, :all_modes),
      panelists_watching(viewers, :all_modes),
      least,
    )
    and if summary.average_audience is none {
      modes.live is none and modes.repeat is none and modes.catch_up is none
    } else {
      is_split(modes, measured, least)
    }
}

// A mode that nobody used is shown as 0. That's common, as when there was no repeat, and it says
// nothing about any small group.
fn by_mode(measured: Measurement, least: Threshold) -> ByMode {
  claim is_split(result, measured, least)

  Measurement { length, viewers, .. } = measured
  used = [Counted.live, :repeat, :catch_up].map(mode => {
    average = estimates.average(viewers, length, mode)
    if average.panelists > 0 { average } else { none }
  })

  shown = withholding.disclose_among(used, least, otherwise: 0)
  ByMode { live: shown[0], repeat: shown[1], catch_up: shown[2] }
}

spec fn is_split(split: ByMode, measured: Measurement, least: Threshold) -> Bool {
  Measurement { length, viewers, .. } = measured
  modes = [
    (Counted.live, split.live),
    (Counted.repeat, split.repeat),
    (Counted.catch_up, split.catch_up),
  ]
  used = modes.filter(it => panelists_watching(viewers, it.0) > 0)
  modes.all(it => panelists_watching(viewers, it.0) > 0 or it.1 == 0)
    and are_disclosed(
      used.map(it => it.1),
      used.map(it => average_people(viewers, length, it.0)),
      used.map(it => panelists_watching(viewers, it.0)),
      least,
    )
}

pub fn break_down(measured: Measurement, least: Threshold, asked: Areas? = none) -> Breakdown {
  proved require if asked is some(listed) { areas.are_distinct(listed) }

  claim is_breakdown(result, measured, least) and has_areas(result, measured, least, asked)

  regions = by_group(measured, least, :by_region)
  Breakdown {
    total: summarize(measured, least),
    age_groups: by_group(measured, least, :by_age),
    regions,
    areas: asked.map(it => by_area(measured, least, it, regions)),
  }
}

pub spec fn is_breakdown(breakdown: Breakdown, measured: Measurement, least: Threshold) -> Bool {
  Breakdown { total, age_groups, regions, areas: _ } = breakdown
  totals = measured.population
  is_summary(total, measured, least)
    and age_groups.map(it => it.population) == totals.age_groups.map(it => Int(it.people))
    and are_groups(age_groups, measured, least, cell => cell.age_group)
    and regions.map(it => it.population) == totals.regions.map(it => Int(it.people))
    and regions.map(it => it.group) == totals.regions.map(it => Text(it.id))
    and are_groups(regions, measured, least, cell => cell.region)
}

fn by_group(measured: Measurement, least: Threshold, grouping: Grouping) -> List<GroupResult> {
  claim result.map(it => (it.group, it.population))
    == grouping.groups_in(measured.population).map(it => (it.name, Int(it.people)))
  claim are_groups(result, measured, least, cell => grouping.position_of(cell))

  groups = grouping.groups_in(measured.population)
  members = members_of(measured.viewers, grouping, groups.size)
  reach = disclose_groups(members, measured.length, :reach, least)
  average = disclose_groups(members, measured.length, :average_audience, least)
  List.filled_by(groups.size, i => GroupResult {
    group: groups[i].name,
    population: groups[i].people,
    reach: reach[i],
    average_audience: average[i],
  })
}

fn disclose_groups(
  members: [List<Viewer>],
  length: Size,
  figure: Figure,
  least: Threshold,
) -> List<Int?> {
  claim shows_groups(result, members, length, figure, least)

  withholding.disclose_parts(
    members.map(viewers => estimates.estimate(viewers, length, figure)),
    least,
  )
}

// Each group's viewers, found in one pass.
fn members_of(viewers: [Viewer], grouping: Grouping, count: Size) -> List<List<Viewer>> {
  claim result == range_list(0, count)
    .map(i => viewers.filter(it => grouping.position_of(it.weighted.cell) == i))

  var members = List.filled(count, List<Viewer>())
  for at, viewer in viewers {
    invariant every i, group in members {
      group == viewers[..at].filter(it => grouping.position_of(it.weighted.cell) == i)
    }

    members[grouping.position_of(viewer.weighted.cell)].push(viewer)
  }

  members
}

spec fn are_groups(
  groups: [GroupResult],
  measured: Measurement,
  least: Threshold,
  group_of: fn(Cell) -> Size,
) -> Bool {
  members = range_list(0, groups.size)
    .map(i => measured.viewers.filter(it => group_of(it.weighted.cell) == i))
  shows_groups(groups.map(group => group.reach), members, measured.length, :reach, least)
    and shows_groups(
      groups.map(group => group.average_audience),
      members,
      measured.length,
      :average_audience,
      least,
    )
}

spec fn shows_groups(
  shown: [Int?],
  members: [List<Viewer>],
  length: Int,
  figure: Figure,
  least: Threshold,
) -> Bool {
  are_disclosed(
    shown,
    members.map(viewers => people_in(viewers, length, figure)),
    members.map(viewers => panelists_behind(viewers, figure)),
    least,
  )
}

// Which group is withheld to hide another may change, so a group's reach needn't still be shown.
pub spec fn shows_no_less_reach(before: Breakdown, after: Breakdown) -> Bool {
  (before.total.reach else 0) <= (after.total.reach else 0)
    and (before.total.reach is none or after.total.reach is not none)
    and have_no_less_reach(before.age_groups, after.age_groups)
    and have_no_less_reach(before.regions, after.regions)
    and if before.areas is some(was) {
      after.areas is some(now) and have_no_less_reach(was, now)
    } else {
      true
    }
}

spec fn have_no_less_reach(before: [GroupResult], after: [GroupResult]) -> Bool {
  before.size == after.size and every i, group in before {
    if group.reach is some(was) and after[i].reach is some(now) { was <= now }
  }
}
