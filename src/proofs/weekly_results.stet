part of weekly_results

pub proof fn more_reached_shows_no_less(
  before: WeeklyReach,
  after: WeeklyReach,
  first: [Week],
  second: [Week],
  least: Threshold,
) {
  require is_summary(before, first, least), is_summary(after, second, least)
  require weeks.weeks_stay_reached(first, second)

  claim shows_no_less_reach(before, after)

  weeks.measurements_reach_no_fewer(first, second)
  (fewer, more) = (measurements(first), measurements(second))
  totals = fewer[0].population
  weeks_reach_no_less(before.weeks, after.weeks, first, second, least)
  weekly_means.more_reached_never_lowers_mean(everyone_in(fewer), everyone_in(more))
  groups_reach_no_less(
    before.age_groups,
    after.age_groups,
    fewer,
    more,
    Grouping.by_age.groups_in(totals),
    least,
  )
  groups_reach_no_less(
    before.regions,
    after.regions,
    fewer,
    more,
    Grouping.by_region.groups_in(totals),
    least,
  )
}

pub proof fn few_reached_show_nothing(
  reply: WeeklyReach,
  weeks: [Week],
  few: [Identity],
  least: Threshold,
) {
  require is_summary(reply, weeks, least), few.size < least.panelists
  require every week in measurements(weeks) {
    week.viewers.all_distinct(it => it.who) and estimates.reaches_only(week.viewers, few)
  }

  claim shows_no_reach(reply)

  measured = measurements(weeks)
  weekly_means.mean_rests_on_no_more(everyone_in(measured), few)
  groups_show_nothing(
    reply.age_groups,
    measured,
    Grouping.by_age.groups_in(measured[0].population),
    few,
    least,
  )
  groups_show_nothing(
    reply.regions,
    measured,
    Grouping.by_region.groups_in(measured[0].population),
    few,
    least,
  )
  prove every i, listed in reply.weeks { listed.reach is none } by {
    if weeks[i].outcome is :measured(it) { estimates.reach_rests_on_no_more(it.viewers, few) }
  }
}

proof fn groups_reach_no_less(
  before: [GroupMean],
  after: [GroupMean],
  first: [Measurement],
  second: [Measurement],
  groups: [Group],
  least: Threshold,
) {
  require are_groups(before, first, groups, least), are_groups(after, second, groups, least)
  require weeks.measurements_stay_reached(first, second)

  claim are_no_less(before.map(it => it.mean.value.reach), after.map(it => it.mean.value.reach))

  prove every group in groups {
    mean_people_reached(cohorts_in(first, group)) <= mean_people_reached(cohorts_in(second, group))
  } by {
    cohorts_reach_no_fewer(first, second, group)
    weekly_means.more_reached_never_lowers_mean(cohorts_in(first, group), cohorts_in(second, group))
  }
}

proof fn cohorts_reach_no_fewer(first: [Measurement], second: [Measurement], group: Group) {
  require weeks.measurements_stay_reached(first, second)

  claim weekly_means.cohorts_stay_reached(cohorts_in(first, group), cohorts_in(second, group))

  if first.size > 0 {
    last = first.size - 1
    cohorts_reach_no_fewer(first[..last], second[..last], group)
    (before, after) = (first[last].viewers, second[last].viewers)
    totals = first[last].population
    match group.grouping {
      :by_age =>
        estimates.part_reaches_no_fewer(before, after, cell => cell.age_group == group.position)
      :by_region => estimates.part_reaches_no_fewer(
        before,
        after,
        cell => totals.find_region(group.name) == cell.region,
      )
    }
  }
}

proof fn weeks_reach_no_less(
  before: [WeekResult],
  after: [WeekResult],
  first: [Week],
  second: [Week],
  least: Threshold,
) {
  require are_listed(before, first, least), are_listed(after, second, least)
  require weeks.weeks_stay_reached(first, second)

  claim are_no_less(before.map(it => it.reach), after.map(it => it.reach))

  prove every i, listed in before {
    if listed.reach is some(was) and after[i].reach is some(now) { was <= now }
  } by {
    if first[i].outcome is :measured(fewer) and second[i].outcome is :measured(more) {
      estimates.more_reached_never_lowers_reach(fewer.viewers, more.viewers)
    }
  }
}

proof fn groups_show_nothing(
  shown: [GroupMean],
  measured: [Measurement],
  groups: [Group],
  few: [Identity],
  least: Threshold,
) {
  require are_groups(shown, measured, groups, least), few.size < least.panelists
  require every week in measured { estimates.reaches_only(week.viewers, few) }

  claim shown.all(it => is_withheld(it.mean.value))

  prove every group in groups {
    different_panelists(cohorts_in(measured, group)).size() <= few.size
  } by {
    weekly_means.mean_rests_on_no_more(cohorts_in(measured, group), few)
  }
}

proof fn measured_weeks_are_the_parts(
  weeks: [Week],
  entries: [Estimate?],
  reach: [Int?],
  listed: [WeekResult],
) {
  require entries.size == weeks.size, reach.size == weeks.size, listed.size == weeks.size
  require every i, week in weeks {
    listed[i].reach == reach[i] and match week.outcome {
      :measured(it) => listed[i].error is none
        and entries[i] is some(part)
        and part.people == people_reached(it.viewers)
        and part.panelists == panelists_reached(it.viewers)
      :refused(_) => listed[i].error is not none and entries[i] is none
    }
  }

  spec parts = entries.filter_map(it => it)
  claim listed.filter(it => it.error is none).map(it => it.reach)
    == withholding.figures_of_parts(reach, entries)
  claim parts.map(it => it.people) == measurements(weeks).map(it => people_reached(it.viewers))
  claim parts.map(it => it.panelists)
    == measurements(weeks).map(it => panelists_reached(it.viewers))

  if weeks.size > 0 {
    last = weeks.size - 1
    measured_weeks_are_the_parts(weeks[..last], entries[..last], reach[..last], listed[..last])
  }
}
