part of weeks

spec fn sample_stays_reached(before: Measurement, after: Measurement) -> Bool {
  before.population == after.population
    and estimates.viewers_stay_reached(before.viewers, after.viewers)
}

// Whether they're the same weeks and samples, and all who were reached in a week still are.
pub spec fn measurements_stay_reached(before: [Measurement], after: [Measurement]) -> Bool {
  before.size == after.size and every i, week in before { sample_stays_reached(week, after[i]) }
}

// The same for weeks as they're listed, of which the same ones are refused.
pub spec fn weeks_stay_reached(before: [Week], after: [Week]) -> Bool {
  before.size == after.size and every i, week in before {
    match week.outcome {
      :measured(was) => after[i].outcome is :measured(now) and sample_stays_reached(was, now)
      :refused(_) => after[i].outcome is :refused(_)
    }
  }
}

pub proof fn more_programs_reach_no_fewer(
  first: [Week],
  second: [Week],
  state: State,
  query: WeeklyQuery,
  wider: WeeklyQuery,
) {
  require are_weeks(first, state, query), are_weeks(second, state, wider)
  require query.periods == wider.periods, query.min_seconds == wider.min_seconds
  require every program in query.programs { wider.programs.has(program) }

  claim weeks_stay_reached(first, second)

  prove every i, period in query.periods {
    if first[i].outcome is :measured(was) and second[i].outcome is :measured(now) {
      sample_stays_reached(was, now)
    }
  } by {
    if first[i].outcome is :measured(was) and second[i].outcome is :measured(now) {
      measuring.more_programs_reach_no_fewer(
        was,
        now,
        state,
        query.about(period),
        wider.about(period),
      )
    }
  }
}

pub proof fn measurements_reach_no_fewer(before: [Week], after: [Week]) {
  require weeks_stay_reached(before, after)

  claim measurements_stay_reached(measurements(before), measurements(after))

  if before.size > 0 {
    measurements_reach_no_fewer(before[..before.size - 1], after[..after.size - 1])
  }
}
