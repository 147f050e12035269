// Measures a run of weeks. Each stands on its own sample, so a home that misses a day is only left
// out of that week.
import error
import time { Date }
import ./days { Period }
import ./measuring { Measurement, Query }
import ./state { State }

pub data WeeklyQuery { programs: Set<Text>, periods: List<Period>, min_seconds: Int }

pub type Outcome = measured(Measurement) | refused(error.Error)
pub data Week { from: Date, outcome: Outcome }

// The question that `POST /audience` would be asked about one of the weeks.
pub fn WeeklyQuery.about(self, period: Period) -> Query {
  Query { programs: @programs, period, min_seconds: @min_seconds }
}

pub fn measure(state: State, query: WeeklyQuery) -> List<Week> {
  weeks = query.periods.map(period => Week {
    from: period.from,
    outcome: outcome_of(state, query.about(period)),
  })

  totals = measurements(weeks).map(week => week.population)
  if totals.is_empty() and weeks[0].outcome is :refused(first) { fail first }
  if not totals.all(it => it.has_same_groups(totals[0])) {
    fail error.conflict("the weeks have different age groups or regions", code: "groups_changed")
  }

  weeks
}

fn outcome_of(state: State, query: Query) -> Outcome {
  measured = measuring.measure(state, query) catch refusal {
    if refusal.status != 409 { fail refusal }
    return :refused(refusal)
  }

  :measured(measured)
}

pub fn measurements(weeks: [Week]) -> List<Measurement> {
  weeks.filter_map(week => if week.outcome is :measured(it) { it } else { none })
}
