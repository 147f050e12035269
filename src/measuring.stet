// Brings together a period's sample, what aired and what was watched. The spec functions here say
// what a measurement means, in terms of the stored rows alone.
part reach_promises, proofs/measuring

import ./airings { Broadcast }
import ./broadcasts { logged }
import ./days { Period }
import ./diaries { was_reported }
import ./estimates { Identity, seconds_of, Viewer }
import ./matching { Counted, Mode, Seen, shows, Watched }
import ./population { Population }
import ./sampling { Member, Sample }
import ./schedules { has_aired, length_of, Schedule }
import ./spans
import ./state { State }
import ./viewing { Interval }

// There's one viewer for each member of the sample. `length` is the programs' seconds together.
pub data Measurement {
  population: Population,
  length: Size,
  viewers: List<Viewer>,
  sample: ProofOnly<Sample>,
}

// A program counts toward reach once a panelist has seen `min_seconds` of it, or all but two
// seconds if that's less. It always takes at least one second, however short the program is.
pub data Query { programs: Set<Text>, period: Period, min_seconds: Int }

pub fn measure(state: State, query: Query) -> Measurement {
  claim if succeeds {
    sampling.is_sample(result.sample, state, query.period) and is_measurement(result, state, query)
  }

  claim if succeeds { sampling.drawn(state, query.period) == result.sample }
  claim if fails refusal {
    sampling.drawn(state, query.period) is none and refusal.status == 409
  }

  // However often they watched, nobody is credited with more seconds than aired.
  claim if succeeds {
    every viewer in result.viewers { seconds_of(viewer, :all_modes) <= result.length }
  }

  sample = sampling.draw(state, query.period)
  schedule = Schedule(broadcasts.airings_of(state, query.programs, query.period.to))
  measured = measure_sample(state, sample, schedule, query)
  proof nobody_sees_more_than_aired(measured, state, query)
  measured
}

pub spec fn is_measurement(measured: Measurement, state: State, query: Query) -> Bool {
  measured.population == measured.sample.population
    and measured.length == total_length(state, query)
    and are_viewers(measured.viewers, state, measured.sample.members, query)
}

spec fn total_length(state: State, query: Query) -> Int {
  query.programs.keys().sum(program => length_of(logged(state, query.period.to), program))
}

spec fn are_viewers(viewers: [Viewer], state: State, members: [Member], query: Query) -> Bool {
  viewers.size == members.size
    and every i, viewer in viewers { is_viewer(viewer, state, members[i], query) }
}

spec fn is_viewer(viewer: Viewer, state: State, member: Member, query: Query) -> Bool {
  opaque
  viewer.who == Identity { home: member.home, id: member.id }
    and viewer.weighted == member.weighted
    and viewer.is_reached
      == (any program in query.programs { saw_enough(state, member, query, program) })
    and every counted: Counted {
      seconds_of(viewer, counted) == query.programs.keys()
        .sum(program => seconds_seen(state, member, query.period, program, counted))
    }
}

spec fn saw_enough(state: State, member: Member, query: Query, program: Text) -> Bool {
  seconds = seconds_seen(state, member, query.period, program, :all_modes)
  length = length_of(logged(state, query.period.to), program)
  seconds > 0 and (seconds >= query.min_seconds or seconds >= length - 2)
}

// Each second of the program counts once, however many channels, devices and airings it was seen
// on.
spec fn seconds_seen(
  state: State,
  member: Member,
  period: Period,
  program: Text,
  counted: Counted,
) -> Int {
  opaque
  spans.all_seconds().count(
    second => counted.includes(
      saw(state, member, period, program, second, :live),
      saw(state, member, period, program, second, :repeat),
      saw(state, member, period, program, second, :catch_up),
    )
  )
}

spec fn saw(
  state: State,
  member: Member,
  period: Period,
  program: Text,
  second: Int,
  mode: Mode,
) -> Bool {
  any interval: Interval {
    interval.panelist == member.id
      and was_reported(state, member.home, period, interval)
      and shows(logged(state, period.to), interval, program, second, mode)
  }
}

// Whether it has just the airings of the query's programs, in the logs up to the period's last day.
pub spec fn is_schedule_for(schedule: Schedule, state: State, query: Query) -> Bool {
  every it: Broadcast {
    schedule.aired.has(it)
      == (query.programs.has(it.airing.program) and logged(state, query.period.to).has(it))
  }
}

pub fn measure_sample(
  state: State,
  sample: Sample,
  schedule: Schedule,
  query: Query,
) -> Measurement {
  proved require sampling.has_each_once(sample.members) and is_schedule_for(schedule, state, query)

  claim result.sample == sample and is_measurement(result, state, query)
  claim result.viewers.all_distinct(viewer => viewer.who)

  proof lengths_match(schedule, state, query)
  var viewers = List<Viewer>()
  while viewers.size < sample.members.size {
    invariant are_viewers(viewers, state, sample.members[..viewers.size], query)

    rest = sample.members[viewers.size..]
    household = rest[..rest.find_where(member => member.home != rest[0].home) else rest.size]
    viewers.append(viewers_in(state, household, schedule, query))
  }

  Measurement {
    population: sample.population,
    length: schedule.total_length(),
    viewers,
    sample: proof_only(sample),
  }
}

fn viewers_in(state: State, household: [Member], schedule: Schedule, query: Query) -> List<Viewer> {
  proved require household.size > 0 and household.all_distinct(member => member.id)
  proved require every member in household { member.home == household[0].home }
  proved require is_schedule_for(schedule, state, query)

  claim are_viewers(result, state, household, query)

  var viewers = List<Viewer>()
  all_seen = diaries.seen_by(state, household, query.period, schedule)
  for i, seen in take all_seen {
    viewers.push(viewer_of(seen, household[i], schedule, query, proof_only(state)))
  }

  viewers
}

fn viewer_of(
  take seen: Seen,
  member: Member,
  schedule: Schedule,
  query: Query,
  state: ProofOnly<State>,
) -> Viewer {
  proved require is_schedule_for(schedule, state, query)
  proved require is_seen_by(seen, member, schedule, state, query.period)

  claim is_viewer(result, state, member, query)

  spec before = seen
  watched = seen.by_program(schedule)
  proof tally_matches(watched, before, member, schedule, state, query)
  Viewer(Identity { home: member.home, id: member.id }, member.weighted, watched, query.min_seconds)
}

// Whether two lists have the same airings of one program.
pub spec fn agree_on(program: Text, a: [Broadcast], b: [Broadcast]) -> Bool {
  every it: Broadcast {
    if it.airing.program == program { a.has(it) == b.has(it) }
  }
}
