// The results that are sent to people. Every figure here passes through withholding.stet.
import json { Json }
import ./estimates { Viewer }
import ./measuring { Measurement }
import ./weighting { Cell }
import ./withholding { Threshold }

// These add up to the average audience, apart from rounding.
pub data ByMode { live: Int?, repeat: Int?, catch_up: Int? }
pub ByMode is Json { writes_null = true }

pub data Summary {
  program_seconds: Int,
  population: Int,
  reach: Int?,
  average_audience: Int?,
  average_by_mode: ByMode,
}

pub Summary is Json { writes_null = true }

pub data GroupResult { group: Text, population: Int, reach: Int?, average_audience: Int? }
pub GroupResult is Json { writes_null = true }

pub data Breakdown is Json {
  total: Summary,
  age_groups: List<GroupResult>,
  regions: List<GroupResult>,
}

pub fn summarize(measured: Measurement, least: Threshold) -> Summary {
  Measurement { population, length, viewers } = measured
  average_audience = withholding.disclose(estimates.average(viewers, length, :all_modes), least)
  Summary {
    program_seconds: length,
    population: population.people(),
    reach: withholding.disclose(estimates.reach(viewers), least),
    average_audience,
    average_by_mode: if average_audience is none {
      ByMode { live: none, repeat: none, catch_up: none }
    } else {
      by_mode(measured, least)
    },
  }
}

// A mode that nobody used is shown as 0. That's common, as when there was no repeat, and it says
// nothing about any small group.
fn by_mode(measured: Measurement, least: Threshold) -> ByMode {
  Measurement { length, viewers, .. } = measured
  modes = [
    estimates.average(viewers, length, :live),
    estimates.average(viewers, length, :repeat),
    estimates.average(viewers, length, :catch_up),
  ]

  var shown = withholding.disclose_parts(modes.filter(mode => mode.panelists > 0), least)
  for i, mode in modes {
    if mode.panelists == 0 { shown.insert(i, 0) }
  }

  ByMode { live: shown[0], repeat: shown[1], catch_up: shown[2] }
}

pub fn break_down(measured: Measurement, least: Threshold) -> Breakdown {
  totals = measured.population
  age_groups = List.filled_by(
    totals.age_groups.size,
    i => (totals.age_group_name(i), Int(totals.age_groups[i].people)),
  )
  regions = totals.regions.map(region => (Text(region.id), Int(region.people)))
  Breakdown {
    total: summarize(measured, least),
    age_groups: by_group(measured, least, age_groups, cell => cell.age_group),
    regions: by_group(measured, least, regions, cell => cell.region),
  }
}

// `groups` has each group's name and population.
fn by_group(
  measured: Measurement,
  least: Threshold,
  groups: [(Text, Int)],
  group_of: fn(Cell) -> Size,
) -> List<GroupResult> {
  var members = List.filled(groups.size, List<Viewer>())
  for viewer in measured.viewers { members[group_of(viewer.weighted.cell)].push(viewer) }

  reach = withholding.disclose_parts(members.map(viewers => estimates.reach(viewers)), least)
  average = withholding.disclose_parts(
    members.map(viewers => estimates.average(viewers, measured.length, :all_modes)),
    least,
  )

  List.filled_by(groups.size, i => GroupResult {
    group: groups[i].0,
    population: groups[i].1,
    reach: reach[i],
    average_audience: average[i],
  })
}
