// Brings together a period's sample, what aired and what was watched. This is the only module that
// reads stored viewing.
import time { Date }
import ./airings { Airing }
import ./days { Period }
import ./estimates { Viewer }
import ./matching { Seen }
import ./schedules { Schedule }
import ./population { Population }
import ./sampling { Member }
import ./state { State }

// There's one viewer for each member of the sample. `length` is the programs' seconds together.
pub data Measurement { population: Population, length: Size, viewers: List<Viewer> }

pub fn measure(state: State, programs: Set<Text>, period: Period, min_seconds: Int) -> Measurement {
  sample = sampling.draw(state, period)
  schedule = Schedule(airings_of(state, programs, period.to))
  var viewers = List<Viewer>()
  for household in sample.members.chunks_by(member => member.home[..]) {
    for i, seen in take seen_by(state, household, period, schedule) {
      viewers.push(Viewer(household[i].weighted, seen.by_program(schedule), min_seconds))
    }
  }

  Measurement { population: sample.population, length: schedule.total_length(), viewers }
}

// Airings from before the period count too, since they may be watched during it.
fn airings_of(state: State, programs: Set<Text>, last_day: Date) -> List<(Text, Airing)> {
  var logs = Set<(Text, Date)>(), found = List<(Text, Airing)>()
  for program in programs {
    for (channel, day) in state.logs.all_with_key(it => it.program, program).keys() {
      if day <= last_day { logs.add((channel, day)) }
    }
  }

  for (channel, day) in logs {
    log = state.logs.get((channel, day)) else panic("an indexed log is there")
    for airing in log.airings {
      if programs.has(airing.program) { found.push((channel, airing)) }
    }
  }

  found
}

// What each member of one home saw, on all of its meters together.
fn seen_by(state: State, household: [Member], period: Period, schedule: Schedule) -> List<Seen> {
  id = household[0].home
  home = state.homes.get(id) else panic("a sampled home is enrolled")
  var seen = List.filled(household.size, Seen())
  for meter in home.meters {
    for row in state.reports_of(id, meter.id, period) {
      if not meter.tenure.covers(row.key().2) { continue }
      for interval in row.value().intervals {
        // Someone else in the home may be too young for the sample, or have joined too late.
        member = household.find_where(it => it.id == interval.panelist) else continue
        seen[member].add(interval, schedule)
      }
    }
  }

  seen
}
