part of measuring

spec fn is_seen_by(
  seen: Seen,
  member: Member,
  schedule: Schedule,
  state: State,
  period: Period,
) -> Bool {
  seen.is_matched_to(schedule) and every interval: Interval {
    seen.intervals.has(interval)
      == (interval.panelist == member.id and was_reported(state, member.home, period, interval))
  }
}

// Nothing about one program depends on the others' airings.
proof fn others_are_ignored(program: Text, a: [Broadcast], b: [Broadcast]) {
  require agree_on(program, a, b)

  claim length_of(a, program) == length_of(b, program)
  claim every interval: Interval {
    every second: Int {
      every mode: Mode {
        shows(a, interval, program, second, mode) == shows(b, interval, program, second, mode)
      }
    }
  }
}

// Keys whose amount is 0 can be left out of a sum.
proof fn sum_of_some(some_keys: [Text], all_keys: [Text], amount: fn(Text) -> Int) {
  require some_keys.all_distinct(key => key), all_keys.all_distinct(key => key)
  require every key in some_keys { all_keys.has(key) }
  require every key in all_keys { some_keys.has(key) or amount(key) == 0 }

  claim some_keys.sum(amount) == all_keys.sum(amount)

  decreases all_keys.size

  if all_keys.last() is some(last) {
    earlier = all_keys[..all_keys.size - 1]
    if some_keys.find(last) is some(at) {
      sum_of_some(some_keys.without(at), earlier, amount)
    } else {
      sum_of_some(some_keys, earlier, amount)
    }
  }
}

proof fn lengths_match(schedule: Schedule, state: State, query: Query) {
  require is_schedule_for(schedule, state, query)

  claim schedule.programs.sum(it => length_of(schedule.aired, it.name))
    == total_length(state, query)

  aired = logged(state, query.period.to)
  names = schedule.programs.map(it => it.name)
  prove every name in names { query.programs.has(name) }
  prove every name in query.programs {
    length_of(schedule.aired, name) == length_of(aired, name)
  } by {
    others_are_ignored(name, schedule.aired, aired)
  }

  prove every name in query.programs { names.has(name) or length_of(schedule.aired, name) == 0 }
  sum_of_some(names, query.programs.keys(), name => length_of(aired, name))
}

proof fn seconds_match(
  seen: Seen,
  member: Member,
  schedule: Schedule,
  state: State,
  query: Query,
  program: Text,
) {
  require is_schedule_for(schedule, state, query),
    is_seen_by(seen, member, schedule, state, query.period)
  require query.programs.has(program)

  claim length_of(schedule.aired, program) == length_of(logged(state, query.period.to), program)
  claim every counted: Counted {
    seen.seconds(schedule, program, counted)
      == seconds_seen(state, member, query.period, program, counted)
  }

  others_are_ignored(program, schedule.aired, logged(state, query.period.to))
  prove every second: Int {
    every mode: Mode {
      seen.has(schedule, program, second, mode)
        == saw(state, member, query.period, program, second, mode)
    }
  }
}

proof fn seconds_are_within_length(
  state: State,
  member: Member,
  period: Period,
  program: Text,
  counted: Counted,
) {
  spec in_all = seconds_seen(state, member, period, program, :all_modes)
  claim 0 <= seconds_seen(state, member, period, program, counted) <= in_all
  claim in_all <= length_of(logged(state, period.to), program)
}

proof fn tally_matches(
  watched: [Watched],
  seen: Seen,
  member: Member,
  schedule: Schedule,
  state: State,
  query: Query,
) {
  require is_schedule_for(schedule, state, query),
    is_seen_by(seen, member, schedule, state, query.period)
  require matching.is_tally(watched, seen, schedule)

  claim (any it in watched {
    it.seconds_of(:all_modes) >= min(query.min_seconds, it.length - 2)
  }) == any program in query.programs { saw_enough(state, member, query, program) }

  claim every counted: Counted {
    watched.sum(it => it.seconds_of(counted)) == query.programs.keys()
      .sum(program => seconds_seen(state, member, query.period, program, counted))
  }

  period = query.period
  names = watched.map(it => schedule.programs[it.program].name)
  prove every name in query.programs {
    length_of(schedule.aired, name) == length_of(logged(state, period.to), name)
      and every counted: Counted {
        seen.seconds(schedule, name, counted) == seconds_seen(state, member, period, name, counted)
      }
  } by {
    seconds_match(seen, member, schedule, state, query, name)
  }

  prove every i, it in watched {
    query.programs.has(names[i])
      and it.length == length_of(logged(state, period.to), names[i])
      and every counted: Counted {
        it.seconds_of(counted) == seconds_seen(state, member, period, names[i], counted)
      }
  }

  prove every name in query.programs {
    names.has(name) or seen.seconds(schedule, name, :all_modes) <= 0
  }

  prove every counted: Counted {
    watched.sum(it => it.seconds_of(counted))
      == query.programs.keys().sum(program => seconds_seen(state, member, period, program, counted))
  } by {
    sum_of_some(
      names,
      query.programs.keys(),
      name => seconds_seen(state, member, period, name, counted),
    )
  }
}

pub proof fn more_programs_reach_no_fewer(
  first: Measurement,
  second: Measurement,
  state: State,
  query: Query,
  wider: Query,
) {
  require is_measurement(first, state, query), is_measurement(second, state, wider)
  require first.sample == second.sample,
    query.period == wider.period,
    query.min_seconds == wider.min_seconds
  require every program in query.programs { wider.programs.has(program) }

  claim estimates.viewers_stay_reached(first.viewers, second.viewers)
}

proof fn nobody_sees_more_than_aired(measured: Measurement, state: State, query: Query) {
  require is_measurement(measured, state, query)

  claim every viewer in measured.viewers { seconds_of(viewer, :all_modes) <= measured.length }

  prove every i, viewer in measured.viewers {
    seconds_of(viewer, :all_modes) <= measured.length
  } by {
    member = measured.sample.members[i]
    prove every program in query.programs.keys() {
      seconds_seen(state, member, query.period, program, :all_modes)
        <= length_of(logged(state, query.period.to), program)
    } by {
      seconds_are_within_length(state, member, query.period, program, :all_modes)
    }
  }
}

pub proof fn only_own_airings_count(
  first: Measurement,
  second: Measurement,
  one: State,
  other: State,
  query: Query,
) {
  require identical(one.homes, other.homes), identical(one.reports, other.reports)
  require every program in query.programs {
    agree_on(program, logged(one, query.period.to), logged(other, query.period.to))
  }

  require is_measurement(first, one, query), is_measurement(second, other, query)
  require first.sample == second.sample

  claim first == second

  period = query.period
  prove every program in query.programs {
    length_of(logged(one, period.to), program) == length_of(logged(other, period.to), program)
  } by {
    others_are_ignored(program, logged(one, period.to), logged(other, period.to))
  }

  prove every i, viewer in first.viewers { viewer == second.viewers[i] } by {
    member = first.sample.members[i]
    prove is_viewer(viewer, one, member, query)
    prove is_viewer(second.viewers[i], other, member, query)
    unfold is_viewer(viewer, one, member, query)
    unfold is_viewer(second.viewers[i], other, member, query)
    prove every program in query.programs {
      every counted: Counted {
        seconds_seen(one, member, period, program, counted)
          == seconds_seen(other, member, period, program, counted)
      }
    } by {
      same_seconds_seen(one, other, member, period, program, counted)
    }

    prove every counted: Counted {
      seconds_of(viewer, counted) == seconds_of(second.viewers[i], counted)
    }
  }
}

proof fn same_seconds_seen(
  one: State,
  other: State,
  member: Member,
  period: Period,
  program: Text,
  counted: Counted,
) {
  require identical(one.homes, other.homes), identical(one.reports, other.reports)
  require agree_on(program, logged(one, period.to), logged(other, period.to))

  claim seconds_seen(one, member, period, program, counted)
    == seconds_seen(other, member, period, program, counted)

  others_are_ignored(program, logged(one, period.to), logged(other, period.to))

  prove every second: Int {
    every mode: Mode {
      saw(one, member, period, program, second, mode)
        == saw(other, member, period, program, second, mode)
    }
  }
}
