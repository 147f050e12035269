// Gathers what each panelist saw from their home's reports. This is the only module that reads
// stored viewing.
import time { Date }
import ./days { Period }
import ./matching { Seen }
import ./panel { is_during, Meter }
import ./sampling { Member }
import ./schedules { Schedule }
import ./state { State }
import ./viewing { Interval }

// Whether one of the home's meters reported this interval, on a day of the period that it was in
// service.
pub spec fn was_reported(state: State, home: Text, period: Period, interval: Interval) -> Bool {
  state.homes.row(home) is some(enrolled)
    and any meter in enrolled.meters { was_reported_by(state, home, meter, period, interval) }
}

spec fn was_reported_by(
  state: State,
  home: Text,
  meter: Meter,
  period: Period,
  interval: Interval,
) -> Bool {
  any day: Date {
    period.from <= day <= period.to
      and is_during(day, meter.tenure)
      and is_in_report(state, (home, meter.id, day), interval)
  }
}

spec fn is_in_report(state: State, key: (Text, Text, Date), interval: Interval) -> Bool {
  state.reports.row(key) is some(report) and report.has(interval)
}

// Whether each member has been given just their own intervals, of those that pass `is_given`.
pub spec fn are_given(
  seen: [Seen],
  household: [Member],
  schedule: Schedule,
  is_given: fn(Interval) -> Bool,
) -> Bool {
  seen.size == household.size and every i, own in seen {
    own.is_matched_to(schedule) and every interval: Interval {
      own.intervals.has(interval) == (interval.panelist == household[i].id and is_given(interval))
    }
  }
}

// What each member of one home saw, on all of its meters together.
pub fn seen_by(
  state: State,
  household: [Member],
  period: Period,
  schedule: Schedule,
) -> List<Seen> {
  proved require household.size > 0 and household.all_distinct(member => member.id)

  claim are_given(
    result,
    household,
    schedule,
    it => was_reported(state, household[0].home, period, it),
  )

  id = household[0].home
  home = state.homes.get(id) else panic("a sampled home is enrolled")
  var seen = List.filled(household.size, Seen())
  for at, meter in home.meters {
    invariant are_given(seen, household, schedule, it => {
      any earlier in home.meters[..at] { was_reported_by(state, id, earlier, period, it) }
    })

    add_meter(edit seen, state, household, meter, period, schedule)
  }

  seen
}

// Whether each member has been given their own intervals that pass `is_new`, and no others.
spec fn have_gained(
  seen: [Seen],
  before: [Seen],
  household: [Member],
  schedule: Schedule,
  is_new: fn(Interval) -> Bool,
) -> Bool {
  seen.size == household.size and before.size == household.size and every i, own in seen {
    (own.is_matched_to(schedule) or not before[i].is_matched_to(schedule))
      and every interval: Interval {
        own.intervals.has(interval)
          == (before[i].intervals.has(interval)
            or (interval.panelist == household[i].id and is_new(interval)))
      }
  }
}

fn add_meter(
  edit seen: List<Seen>,
  state: State,
  household: [Member],
  meter: Meter,
  period: Period,
  schedule: Schedule,
) {
  proved require seen.size == household.size > 0 and household.all_distinct(member => member.id)

  claim have_gained(
    seen,
    old seen,
    household,
    schedule,
    it => was_reported_by(state, household[0].home, meter, period, it),
  )

  home = household[0].home
  due = Set.of(period.dates().filter(day => meter.tenure.covers(day)))
  prove every day: Date {
    due.has(day) == (period.from <= day <= period.to and is_during(day, meter.tenure))
  }

  var unread = copy due
  for row in state.reports_of(home, meter.id, period) {
    invariant every day in unread { due.has(day) }
    invariant have_gained(seen, old seen, household, schedule, it => {
      any day: Date {
        due.has(day) and not unread.has(day) and is_in_report(state, (home, meter.id, day), it)
      }
    })

    day = row.key().2
    if not unread.has(day) { continue }
    _ = unread.swap_remove(day)
    report = row.value()
    prove state.reports.row((home, meter.id, day)) == report
    add_intervals(edit seen, household, report.viewing(), schedule)
  }

  if not unread.is_empty() { panic("a sampled home has every report that's due") }
}

fn add_intervals(
  edit seen: List<Seen>,
  household: [Member],
  intervals: [Interval],
  schedule: Schedule,
) {
  proved require seen.size == household.size and household.all_distinct(member => member.id)

  claim have_gained(seen, old seen, household, schedule, it => intervals.has(it))

  for at, interval in intervals {
    invariant have_gained(seen, old seen, household, schedule, it => intervals[..at].has(it))

    // Someone else in the home may be too young for the sample, or have joined too late.
    member = household.find_where(it => it.id == interval.panelist) else continue
    seen[member].add(interval, schedule)
  }
}
