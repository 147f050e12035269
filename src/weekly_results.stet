// The weekly reach that's sent to researchers. Every figure here passes through withholding.stet.
part proofs/weekly_results

import format { Flat }
import json { Json }
import time { Date }
import ./estimates { Estimate, Identity, panelists_reached, people_reached }
import ./groups { Group, Grouping }
import ./measuring { Measurement }
import ./weekly_means {
  Cohort, different_panelists, Mean, mean_people_reached, mean_population, Percent,
  tenths_of_percent,
}
import ./weeks { can_be_averaged, measurements, Week }
import ./withholding { are_disclosed, is_disclosed, Threshold }

pub data WeekResult { from: Date, panelists: Int?, reach: Int?, error: Text? }
pub WeekResult is Json { writes_null = true }

// What's shown of a `Mean`. In a reply, its fields are written in line with the rest of their row.
pub data ShownMean { population: Int, reach: Int?, percent: Percent? }
pub ShownMean is Json { writes_null = true }

// `weeks` is how many were measured.
pub data Total is Json { weeks: Int, mean: Flat<ShownMean> }
pub data GroupMean is Json { group: Text, mean: Flat<ShownMean> }

pub data WeeklyReach is Json {
  weeks: List<WeekResult>,
  total: Total,
  age_groups: List<GroupMean>,
  regions: List<GroupMean>,
}

pub fn summarize(weeks: [Week], least: Threshold) -> WeeklyReach {
  proved require can_be_averaged(measurements(weeks))

  claim is_summary(result, weeks, least)

  measured = measurements(weeks)
  first = measured[0].population
  WeeklyReach {
    weeks: by_week(weeks, least),
    total: total_of(measured, least),
    age_groups: by_group(measured, Grouping.by_age.groups_in(first), least),
    regions: by_group(measured, Grouping.by_region.groups_in(first), least),
  }
}

pub spec fn is_summary(reply: WeeklyReach, weeks: [Week], least: Threshold) -> Bool {
  measured = measurements(weeks)
  if measured.is_empty() { return false }
  first = measured[0].population
  are_listed(reply.weeks, weeks, least)
    and is_total(reply.total, measured, least)
    and are_groups(reply.age_groups, measured, Grouping.by_age.groups_in(first), least)
    and are_groups(reply.regions, measured, Grouping.by_region.groups_in(first), least)
    and reply.regions.map(it => it.group) == first.regions.map(it => Text(it.id))
}

fn total_of(measured: [Measurement], least: Threshold) -> Total {
  proved require measured.size > 0

  claim is_total(result, measured, least)

  mean = weekly_means.mean_reach(measured.map(week => Cohort {
    population: week.population.people(),
    viewers: week.viewers,
  }))

  Total { weeks: measured.size, mean: show(mean, withholding.disclose(mean.reach, least)) }
}

// `reach` is what may be shown of the mean's. The percent would give it away, so it goes with it.
fn show(mean: Mean, reach: Int?) -> Flat<ShownMean> {
  Flat(ShownMean { population: mean.population, reach, percent: reach.map(_ => mean.percent) })
}

spec fn is_total(total: Total, measured: [Measurement], least: Threshold) -> Bool {
  cohorts = everyone_in(measured)
  total.weeks == measured.size
    and is_disclosed(
      total.mean.value.reach,
      mean_people_reached(cohorts),
      different_panelists(cohorts).size(),
      least,
    )
    and has_population_and_percent(total.mean.value, cohorts)
}

spec fn everyone_in(measured: [Measurement]) -> List<Cohort> {
  measured.map(week => Cohort {
    population: week.population.age_groups.sum(group => group.people),
    viewers: week.viewers,
  })
}

spec fn has_population_and_percent(shown: ShownMean, cohorts: [Cohort]) -> Bool {
  shown.population == mean_population(cohorts)
    and if shown.reach is none {
      shown.percent is none
    } else {
      shown.percent is some(it) and it.units == tenths_of_percent(cohorts)
    }
}

spec fn are_groups(
  shown: [GroupMean],
  measured: [Measurement],
  groups: [Group],
  least: Threshold,
) -> Bool {
  are_disclosed(
    shown.map(it => it.mean.value.reach),
    groups.map(group => mean_people_reached(cohorts_in(measured, group))),
    groups.map(group => different_panelists(cohorts_in(measured, group)).size()),
    least,
  )
    and every i, it in shown {
      has_population_and_percent(it.mean.value, cohorts_in(measured, groups[i]))
    }
}

// A week that lacks the group is left out, but `can_be_averaged` allows no such week.
spec fn cohorts_in(measured: [Measurement], group: Group) -> List<Cohort> {
  measured.filter_map(week => cohort_in(week, group))
}

// A region goes by its id, since its position may change from week to week.
spec fn cohort_in(week: Measurement, group: Group) -> Cohort? {
  Measurement { population: totals, viewers, .. } = week
  match group.grouping {
    :by_age => Cohort {
      population: (try totals.age_groups.get(group.position)).people,
      viewers: viewers.filter(it => it.weighted.cell.age_group == group.position),
    }
    :by_region => Cohort {
      population: (try totals.regions.first_where(it => it.id == group.name)).people,
      viewers: viewers.filter(it => totals.find_region(group.name) == it.weighted.cell.region),
    }
  }
}

fn by_group(measured: [Measurement], groups: [Group], least: Threshold) -> List<GroupMean> {
  proved require measured.size > 0

  claim are_groups(result, measured, groups, least)
  claim every i, it in result { it.group == groups[i].name }

  means = groups.map(group => mean_of(measured, group))
  reach = withholding.disclose_parts(means.map(mean => mean.reach), least)
  List.filled_by(groups.size, i => GroupMean {
    group: groups[i].name,
    mean: show(means[i], reach[i]),
  })
}

fn mean_of(measured: [Measurement], group: Group) -> Mean {
  proved require measured.size > 0

  claim weekly_means.is_mean(result, cohorts_in(measured, group))

  var cohorts = List<Cohort>()
  for at, week in measured {
    invariant cohorts.size == at and cohorts == cohorts_in(measured[..at], group)

    cohorts.push(cohort_of(week, group))
  }

  weekly_means.mean_reach(cohorts)
}

// Those who were in the group that week. Someone may be in the next age group a week later.
fn cohort_of(week: Measurement, group: Group) -> Cohort {
  claim cohort_in(week, group) == result

  own = group.within(week.population)
  Cohort { population: own.people, viewers: week.viewers.filter(it => own.has(it.weighted.cell)) }
}

// Only the measured weeks are parts of the total, so one that was refused hides no other.
fn by_week(weeks: [Week], least: Threshold) -> List<WeekResult> {
  claim are_listed(result, weeks, least)

  entries = weeks.map(week => if week.outcome is :measured(it) {
    estimates.reach(it.viewers)
  } else {
    none
  })

  reach = withholding.disclose_among(entries, least, otherwise: none)
  listed = List.filled_by(weeks.size, i => row_of(weeks[i], reach[i]))
  proof measured_weeks_are_the_parts(weeks, entries, reach, listed)
  listed
}

fn row_of(week: Week, reach: Int?) -> WeekResult {
  from = week.from
  match week.outcome {
    :measured(it) => WeekResult { from, panelists: it.viewers.size, reach, error: none }
    :refused(why) => WeekResult { from, panelists: none, reach, error: why.client_code() }
  }
}

spec fn are_listed(listed: [WeekResult], weeks: [Week], least: Threshold) -> Bool {
  measured = measurements(weeks)
  listed.size == weeks.size
    and (every i, it in listed { is_listed(it, weeks[i], least) })
    and are_disclosed(
      listed.filter(it => it.error is none).map(it => it.reach),
      measured.map(week => people_reached(week.viewers)),
      measured.map(week => panelists_reached(week.viewers)),
      least,
    )
}

spec fn is_listed(listed: WeekResult, week: Week, least: Threshold) -> Bool {
  listed.from == week.from and match week.outcome {
    :measured(it) => listed.error is none
      and listed.panelists == it.viewers.size
      and (listed.reach is none
        or is_disclosed(
          listed.reach,
          people_reached(it.viewers),
          panelists_reached(it.viewers),
          least,
        ))
    :refused(why) => listed.error is some(code)
      and code == why.client_code()
      and listed.panelists is none
      and listed.reach is none
  }
}

pub spec fn shows_no_less_reach(before: WeeklyReach, after: WeeklyReach) -> Bool {
  are_no_less(before.weeks.map(it => it.reach), after.weeks.map(it => it.reach))
    and are_no_less([before.total.mean.value.reach], [after.total.mean.value.reach])
    and are_no_less(
      before.age_groups.map(it => it.mean.value.reach),
      after.age_groups.map(it => it.mean.value.reach),
    )
    and are_no_less(
      before.regions.map(it => it.mean.value.reach),
      after.regions.map(it => it.mean.value.reach),
    )
}

spec fn are_no_less(before: [Int?], after: [Int?]) -> Bool {
  before.size == after.size and every i, figure in before {
    if figure is some(was) and after[i] is some(now) { was <= now }
  }
}

pub spec fn shows_no_reach(reply: WeeklyReach) -> Bool {
  is_withheld(reply.total.mean.value)
    and reply.weeks.all(it => it.reach is none)
    and reply.age_groups.all(it => is_withheld(it.mean.value))
    and reply.regions.all(it => is_withheld(it.mean.value))
}

spec fn is_withheld(mean: ShownMean) -> Bool { mean.reach is none and mean.percent is none }
