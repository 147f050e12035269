// Measures a run of weeks. Each stands on its own sample, so a home that misses a day is only left
// out of that week.
part proofs/weeks

import error
import time { Date }
import ./broadcasts
import ./days { Period }
import ./estimates
import ./measuring { Measurement, Query }
import ./population
import ./sampling
import ./schedules { Schedule }
import ./state { State }

pub data WeeklyQuery { programs: Set<Text>, periods: List<Period>, min_seconds: Int }
  where periods.size > 0 and periods.map(period => period.to).is_sorted()

pub type Outcome = measured(Measurement) | refused(error.Error)
pub data Week { from: Date, outcome: Outcome }

// The question that `POST /audience` would be asked about one of the weeks.
pub fn WeeklyQuery.about(self, period: Period) -> Query {
  Query { programs: @programs, period, min_seconds: @min_seconds }
}

pub fn measure(state: State, query: WeeklyQuery) -> List<Week> {
  claim succeeds == is_answerable(state, query.periods)
  claim if succeeds {
    are_weeks(result, state, query) and can_be_averaged(measurements(result))
  }

  weeks = measure_each(state, query)
  totals = measurements(weeks).map(week => week.population)
  if totals.is_empty() and weeks[0].outcome is :refused(first) { fail first }
  if not totals.all(it => it.has_same_groups(totals[0])) {
    fail error.conflict("the weeks have different age groups or regions", code: "groups_changed")
  }

  prove every period in query.periods {
    if sampling.drawn(state, period) is some(sample) {
      population.have_same_groups(sample.population, totals[0])
    }
  }

  weeks
}

// Some week has a sample, and all that have one have the same groups. The programs play no part.
pub spec fn is_answerable(state: State, periods: [Period]) -> Bool {
  (any period in periods { sampling.drawn(state, period) is not none }) and every one in periods {
    every other in periods {
      if sampling.drawn(state, one) is some(a) and sampling.drawn(state, other) is some(b) {
        population.have_same_groups(a.population, b.population)
      }
    }
  }
}

pub spec fn are_weeks(weeks: [Week], state: State, query: WeeklyQuery) -> Bool {
  weeks.size == query.periods.size
    and every i, week in weeks { is_week(week, state, query.about(query.periods[i])) }
}

pub spec fn can_be_averaged(measured: [Measurement]) -> Bool {
  measured.size > 0 and every week in measured {
    population.have_same_groups(week.population, measured[0].population)
  }
}

pub spec fn is_week(week: Week, state: State, query: Query) -> Bool {
  week.from == query.period.from and match week.outcome {
    :measured(it) => sampling.drawn(state, query.period) == it.sample
      and sampling.is_sample(it.sample, state, query.period)
      and measuring.is_measurement(it, state, query)
      and it.viewers.all_distinct(viewer => viewer.who)
    :refused(why) => sampling.drawn(state, query.period) is none and why.status == 409
  }
}

// Any earlier airing may be watched in a week, but no later one counts. So one schedule grows a
// week at a time. Making each week's afresh would take far longer than all the rest.
fn measure_each(state: State, query: WeeklyQuery) -> List<Week> {
  claim are_weeks(result, state, query)

  batches = broadcasts.airings_by(state, query.programs, query.periods.map(period => period.to))
  var weeks = List<Week>(), schedule = Schedule([])
  for at, period in query.periods {
    invariant weeks.size == at
      and every i, week in weeks { is_week(week, state, query.about(query.periods[i])) }
    invariant if at == 0 {
      schedule.aired.is_empty()
    } else {
      measuring.is_schedule_for(schedule, state, query.about(query.periods[at - 1]))
    }

    schedule.add(batches[at])
    weeks.push(week_of(state, schedule, query.about(period)))
  }

  weeks
}

fn week_of(state: State, schedule: Schedule, query: Query) -> Week {
  proved require measuring.is_schedule_for(schedule, state, query)

  claim is_week(result, state, query)

  from = query.period.from
  sample = sampling.draw(state, query.period) catch refusal {
    return Week { from, outcome: :refused(refusal) }
  }

  Week { from, outcome: :measured(measuring.measure_sample(state, sample, schedule, query)) }
}

pub fn measurements(weeks: [Week]) -> List<Measurement> {
  // Every measured week counts toward the averages, and nothing stands in for a refused one.
  claim result.size == weeks.count(week => week.outcome is :measured(_))
  claim every it: Measurement {
    result.has(it) == any week in weeks { week.outcome is :measured(own) and own == it }
  }

  weeks.filter_map(week => if week.outcome is :measured(it) { it } else { none })
}
