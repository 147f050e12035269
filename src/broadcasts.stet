// Finds some programs' airings in the stored logs.
import time { Date }
import ./airings { AsRunLog, Broadcast }
import ./state { State }

// The airings in the logs up to a day. Those from before a period count too,
// since they may be watched during it.
pub spec fn logged(state: State, last_day: Date) -> List<Broadcast> {
  claim every it: Broadcast {
    result.has(it) == any day: Date { day <= last_day and is_in_log(state, it, day) }
  }

  rows = state.logs.entries()
  prove every key: (Text, Date) {
    if state.logs.row(key) is some(log) { rows.has((key, log)) }
  }

  airings_in(rows, last_day)
}

spec fn airings_in(rows: [((Text, Date), AsRunLog)], last_day: Date) -> List<Broadcast> {
  claim every it: Broadcast {
    result.has(it) == any (key, log) in rows {
      key.0 == it.channel and key.1 <= last_day and log.airings.has(it.airing)
    }
  }

  ((channel, day), log) = rows.last() else return []
  earlier = airings_in(rows[..rows.size - 1], last_day)
  if day <= last_day {
    earlier + log.airings.map(airing => Broadcast { channel, airing })
  } else {
    earlier
  }
}

spec fn is_in_log(state: State, aired: Broadcast, day: Date) -> Bool {
  state.logs.row((aired.channel, day)) is some(log) and log.airings.has(aired.airing)
}

pub fn airings_of(state: State, programs: Set<Text>, last_day: Date) -> List<Broadcast> {
  claim every it: Broadcast {
    result.has(it) == (programs.has(it.airing.program) and logged(state, last_day).has(it))
  }

  airings_from(state, programs, logs_with(state, programs, last_day).keys())
}

// The same, in batches. Each goes up to one of the days, from where the batch before it stopped.
pub fn airings_by(state: State, programs: Set<Text>, days: [Date]) -> List<List<Broadcast>> {
  proved require days.size > 0 and days.is_sorted()

  claim result.size == days.size
    and every i, batch in result { is_batch(batch, state, programs, days, i) }

  logs = logs_with(state, programs, days[days.size - 1]).keys()
  var batches = List<List<Broadcast>>()
  for at, day in days {
    invariant batches.size == at
      and every i, done in batches { is_batch(done, state, programs, days, i) }

    due = logs.filter(key => key.1 <= day and (at == 0 or key.1 > days[at - 1]))
    prove day <= days[days.size - 1]
    prove every program in programs {
      every key: (Text, Date) {
        if key.1 <= day and (at == 0 or key.1 > days[at - 1]) and is_aired_in(state, key, program) {
          due.has(key)
        }
      }
    }

    batch = airings_from(state, programs, due)
    prove is_batch(batch, state, programs, days, at)
    batches.push(batch)
  }

  batches
}

pub spec fn is_batch(
  batch: [Broadcast],
  state: State,
  programs: Set<Text>,
  days: [Date],
  i: Int,
) -> Bool {
  0 <= i < days.size and every it: Broadcast {
    batch.has(it)
      == (programs.has(it.airing.program) and any day: Date {
        day <= days[i] and (i == 0 or day > days[i - 1]) and is_in_log(state, it, day)
      })
  }
}

fn airings_from(state: State, programs: Set<Text>, logs: [(Text, Date)]) -> List<Broadcast> {
  claim every it: Broadcast {
    result.has(it)
      == (programs.has(it.airing.program)
        and any key in logs { key.0 == it.channel and is_in_log(state, it, key.1) })
  }

  var found = List<Broadcast>()
  for at, (channel, day) in logs {
    invariant every it: Broadcast {
      found.has(it)
        == (programs.has(it.airing.program)
          and any key in logs[..at] { key.0 == it.channel and is_in_log(state, it, key.1) })
    }

    log = state.logs.get((channel, day)) else panic("an indexed log is there")
    found.append(log.airings
      .filter(it => programs.has(it.program))
      .map(airing => Broadcast { channel, airing }))
  }

  found
}

// Each channel and day whose log has one of the programs.
fn logs_with(state: State, programs: Set<Text>, last_day: Date) -> Set<(Text, Date)> {
  claim every key in result { key.1 <= last_day }
  claim every program in programs {
    every key: (Text, Date) {
      if key.1 <= last_day and is_aired_in(state, key, program) { result.has(key) }
    }
  }

  var logs = Set<(Text, Date)>()
  wanted = programs.keys()
  for at, program in wanted {
    invariant every earlier in wanted[..at] {
      every key: (Text, Date) {
        if key.1 <= last_day and is_aired_in(state, key, earlier) { logs.has(key) }
      }
    }

    logs.extend(state.logs_with(program).filter(key => key.1 <= last_day))
  }

  logs
}

spec fn is_aired_in(state: State, key: (Text, Date), program: Text) -> Bool {
  state.logs.row(key) is some(log) and log.airings.any(airing => airing.program == program)
}
