// Brings together a period's sample, what aired and what was watched.
import ./days { Period }
import ./estimates { Viewer }
import ./population { Population }
import ./schedules { Schedule }
import ./state { State }
import ./broadcasts
import ./diaries
import ./sampling

// There's one viewer for each member of the sample. `length` is the programs' seconds together.
pub data Measurement { population: Population, length: Size, viewers: List<Viewer> }

pub fn measure(state: State, programs: Set<Text>, period: Period, min_seconds: Int) -> Measurement {
  sample = sampling.draw(state, period)
  schedule = Schedule(broadcasts.airings_of(state, programs, period.to))
  var viewers = List<Viewer>()
  while viewers.size < sample.members.size {
    rest = sample.members[viewers.size..]
    household = rest[..rest.find_where(member => member.home != rest[0].home) else rest.size]
    for i, seen in take diaries.seen_by(state, household, period, schedule) {
      viewers.push(Viewer(household[i].weighted, seen.by_program(schedule), min_seconds))
    }
  }

  Measurement { population: sample.population, length: schedule.total_length(), viewers }
}
