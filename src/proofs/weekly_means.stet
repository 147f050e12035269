part of weekly_means

pub spec fn cohorts_stay_reached(before: [Cohort], after: [Cohort]) -> Bool {
  before.size == after.size and every i, week in before {
    estimates.viewers_stay_reached(week.viewers, after[i].viewers)
  }
}

pub proof fn more_reached_never_lowers_mean(before: [Cohort], after: [Cohort]) {
  require cohorts_stay_reached(before, after)

  claim mean_people_reached(before) <= mean_people_reached(after)

  more_reached_weigh_more_in_all(before, after)
}

proof fn more_reached_weigh_more_in_all(before: [Cohort], after: [Cohort]) {
  require cohorts_stay_reached(before, after)

  claim 0 <= weekly_weight(before) <= weekly_weight(after)

  if before.size > 0 {
    last = before.size - 1
    more_reached_weigh_more_in_all(before[..last], after[..last])
    estimates.more_reached_weigh_more(before[last].viewers, after[last].viewers)
  }
}

pub proof fn mean_rests_on_no_more(weeks: [Cohort], few: [Identity]) {
  require every week in weeks { estimates.reaches_only(week.viewers, few) }

  claim different_panelists(weeks).size() <= few.size

  pigeonhole(different_panelists(weeks).keys(), who => who, few)
}

proof fn thousands_cancel(weight: Int, people: Int) {
  require weight >= 0, people > 0

  claim nearest(weight, people * 1_000) == nearest(1_000 * weight, people * one_person)
}
