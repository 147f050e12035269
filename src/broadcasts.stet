// Finds some programs' airings in the stored logs.
import time { Date }
import ./airings { AsRunLog, Broadcast }
import ./state { State }

// The airings in the logs up to a day. Those from before a period count too,
// since they may be watched during it.
pub spec fn logged(state: State, last_day: Date) -> List<Broadcast> {
  claim every it: Broadcast {
    result.has(it) == any day: Date { day <= last_day and is_in_log(state, it, day) }
  }

  rows = state.logs.entries()
  prove every key: (Text, Date) {
    if state.logs.row(key) is some(log) { rows.has((key, log)) }
  }

  airings_in(rows, last_day)
}

spec fn airings_in(rows: [((Text, Date), AsRunLog)], last_day: Date) -> List<Broadcast> {
  claim every it: Broadcast {
    result.has(it) == any (key, log) in rows {
      key.0 == it.channel and key.1 <= last_day and log.airings.has(it.airing)
    }
  }

  ((channel, day), log) = rows.last() else return []
  earlier = airings_in(rows[..rows.size - 1], last_day)
  if day <= last_day {
    earlier + log.airings.map(airing => Broadcast { channel, airing })
  } else {
    earlier
  }
}

spec fn is_in_log(state: State, aired: Broadcast, day: Date) -> Bool {
  state.logs.row((aired.channel, day)) is some(log) and log.airings.has(aired.airing)
}

pub fn airings_of(state: State, programs: Set<Text>, last_day: Date) -> List<Broadcast> {
  claim every it: Broadcast {
    result.has(it) == (programs.has(it.airing.program) and logged(state, last_day).has(it))
  }

  var found = List<Broadcast>()
  logs = logs_with(state, programs, last_day).keys()
  for at, (channel, day) in logs {
    invariant every it: Broadcast {
      found.has(it)
        == (programs.has(it.airing.program)
          and any key in logs[..at] { key.0 == it.channel and is_in_log(state, it, key.1) })
    }

    log = state.logs.get((channel, day)) else panic("an indexed log is there")
    found.append(log.airings
      .filter(it => programs.has(it.program))
      .map(airing => Broadcast { channel, airing }))
  }

  found
}

// Each channel and day whose log has one of the programs.
fn logs_with(state: State, programs: Set<Text>, last_day: Date) -> Set<(Text, Date)> {
  claim every key in result { key.1 <= last_day }
  claim every program in programs {
    every key: (Text, Date) {
      if key.1 <= last_day and is_aired_in(state, key, program) { result.has(key) }
    }
  }

  var logs = Set<(Text, Date)>()
  wanted = programs.keys()
  for at, program in wanted {
    invariant every earlier in wanted[..at] {
      every key: (Text, Date) {
        if key.1 <= last_day and is_aired_in(state, key, earlier) { logs.has(key) }
      }
    }

    logs.extend(state.logs_with(program).filter(key => key.1 <= last_day))
  }

  logs
}

spec fn is_aired_in(state: State, key: (Text, Date), program: Text) -> Bool {
  state.logs.row(key) is some(log) and log.airings.any(airing => airing.program == program)
}
