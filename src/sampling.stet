// Who is measured in a period, and with what weight. Nothing here knows which programs are asked
// about. That's deliberate: if the sample depended on them, adding a program could lower reach.
part proofs/sampling

import error
import time { Date }
import ./days { Period }
import ./panel { Home, is_during, Meter, Panelist }
import ./population { age_on, Population }
import ./state { State }
import ./weighting { Cell, Unweightable, Weighted }

pub data Member { home: Text, id: Text, weighted: Weighted }

// A home's members are next to each other.
pub data Sample { population: Population, members: List<Member>, homes_left_out: Int }

// An enrolled home, and whether it reported for all of a period.
data Candidate { id: Text, home: Home, has_reported: Bool }

data Chosen { home: Text, id: Text, cell: Cell }

// Panelists count if they were on the panel for the whole period, and their home reported for all
// of it. Their ages and the population are those of its first day.
pub fn draw(state: State, period: Period) -> Sample {
  claim if succeeds { is_sample(result, state, period) }
  claim if succeeds { drawn(state, period) == result } else { drawn(state, period) is none }
  claim if fails refusal { refusal.status == 409 }

  totals = state.population_on(period.from)
    else fail error.conflict("no population totals apply to the first day", code: "no_population")
  sample_from(candidates(state, period), totals, period)
}

// What `draw` gives, or none if it refuses. A claim can't call `draw`, which reads the disk.
pub spec fn drawn(state: State, period: Period) -> Sample? {
  opaque
  totals = try state.population_on(period.from)
  homes = candidates_in(state, period)
  if homes.size > Size.max_items() { return none }  // No store holds that many.
  sample_from(homes, totals, period) catch _ { return none }
}

pub spec fn is_sample(sample: Sample, state: State, period: Period) -> Bool {
  Sample { population: totals, members, .. } = sample

  // Nobody is in it unless they count, which takes a home that reported.
  has_no_others = every member in members {
    state.homes.row(member.home) is some(home)
      and reported_throughout(state, member.home, home, period)
      and is_from(member.id, member.weighted.cell, home, totals, period)
  }

  has_all_who_count = every (id, home) in state.homes.entries() {
    every panelist in home.panelists {
      if reported_throughout(state, id, home, period) and counts(panelist, totals, period) {
        any member in members { member.home == id and member.id == panelist.id }
      }
    }
  }

  state.is_population_on(period.from, totals)
    and has_no_others
    and has_all_who_count
    and has_each_once(members)
    and weighting.fits(members.map(member => member.weighted), totals)
}

pub spec fn has_each_once(members: [Member]) -> Bool {
  every j in 0..members.size {
    every i in 0..j {
      members[i].home != members[j].home or members[i].id != members[j].id
    }
  }
}

// Silence must never pass for not watching. So on each day, the home needs a meter in service, and
// a report from every such meter.
pub spec fn reported_throughout(state: State, id: Text, home: Home, period: Period) -> Bool {
  is_metered = every day: Date {
    if period.from <= day <= period.to {
      any meter in home.meters { is_during(day, meter.tenure) }
    }
  }

  is_metered and every meter in home.meters { sent_all(state, id, meter, period) }
}

spec fn sent_all(state: State, home: Text, meter: Meter, period: Period) -> Bool {
  every day: Date {
    if period.from <= day <= period.to and is_during(day, meter.tenure) {
      state.reports.row((home, meter.id, day)) is not none
    }
  }
}

spec fn counts(panelist: Panelist, totals: Population, period: Period) -> Bool {
  is_during(period.from, panelist.tenure)
    and is_during(period.to, panelist.tenure)
    and totals.find_age_group(age_on(period.from, panelist.born)) is not none
}

// Whether the home has a panelist with this id who counts, and this is their cell.
spec fn is_from(id: Text, cell: Cell, home: Home, totals: Population, period: Period) -> Bool {
  totals.find_region(home.region) == cell.region and any panelist in home.panelists {
    panelist.id == id
      and counts(panelist, totals, period)
      and totals.find_age_group(age_on(period.from, panelist.born)) == cell.age_group
  }
}

// This is all that a sample takes from the homes and their reports.
spec fn candidates_in(state: State, period: Period) -> List<Candidate> {
  state.homes.entries().map(((id, home)) => Candidate {
    id,
    home,
    has_reported: reported_throughout(state, id, home, period),
  })
}

fn candidates(state: State, period: Period) -> List<Candidate> {
  claim result == candidates_in(state, period)

  var found = List<Candidate>()
  homes = state.homes.all().to_list()
  for at, (id, home) in homes {
    invariant found.size == at
    invariant every i, it in found {
      it.id == homes[i].0
        and it.home == homes[i].1
        and it.has_reported == reported_throughout(state, it.id, it.home, period)
    }

    found.push(Candidate { id, home, has_reported: has_reported(state, id, home, period) })
  }

  found
}

fn has_reported(state: State, id: Text, home: Home, period: Period) -> Bool {
  claim result == reported_throughout(state, id, home, period)

  // A home that sent nothing for a day is never counted.
  claim every day: Date {
    if result and period.from <= day <= period.to {
      any meter in home.meters { state.reports.row((id, meter.id, day)) is not none }
    }
  }

  dates = period.dates()
  if not dates.all(day => home.meters.any(meter => meter.tenure.covers(day))) { return false }
  for meter in home.meters {
    if not has_sent_all(state, id, meter, period) { return false }
  }

  true
}

fn has_sent_all(state: State, home: Text, meter: Meter, period: Period) -> Bool {
  claim result == sent_all(state, home, meter, period)

  // One walk is much quicker than a lookup for each day. But a proof doesn't know that a walk
  // misses no row, so it takes a lookup to leave a home out.
  received = Set.of(state.reports_of(home, meter.id, period).keys().map(key => key.2))
  prove every day in received { state.reports.row((home, meter.id, day)) is not none }
  for day in period.dates() {
    if received.has(day) or not meter.tenure.covers(day) { continue }
    if not state.reports.has((home, meter.id, day)) { return false }
  }

  true
}

fn sample_from(homes: [Candidate], totals: Population, period: Period) -> Sample {
  proved require homes.all_distinct(candidate => candidate.id)

  claim if succeeds {
    result.population == totals
      and has_each_once(result.members)
      and weighting.fits(result.members.map(member => member.weighted), totals)
  }

  claim if succeeds {
    every member in result.members {
      any candidate in homes {
        candidate.has_reported
          and candidate.id == member.home
          and is_from(member.id, member.weighted.cell, candidate.home, totals, period)
      }
    }
  }

  claim if succeeds {
    every candidate in homes {
      every panelist in candidate.home.panelists {
        if candidate.has_reported and counts(panelist, totals, period) {
          any member in result.members { member.home == candidate.id and member.id == panelist.id }
        }
      }
    }
  }

  var chosen = List<Chosen>(), homes_left_out = 0
  for at, candidate in homes {
    invariant chosen.all_distinct(it => (it.home, it.id))
    invariant every it in chosen {
      any earlier in homes[..at] {
        earlier.has_reported
          and earlier.id == it.home
          and is_from(it.id, it.cell, earlier.home, totals, period)
      }
    }

    invariant every earlier in homes[..at] {
      every panelist in earlier.home.panelists {
        if earlier.has_reported and counts(panelist, totals, period) {
          any it in chosen { it.home == earlier.id and it.id == panelist.id }
        }
      }
    }

    if not candidate.home.panelists.any(it => is_present(it, period)) { continue }
    if candidate.has_reported {
      chosen.append(choose_from(candidate, totals, period))
    } else {
      homes_left_out += 1
    }
  }

  if chosen.is_empty() {
    fail error.conflict("no panelist's home has reported for all of this period", code: "no_sample")
  }

  weights = weighting.weigh(chosen.map(it => it.cell), totals) catch why {
    fail cannot_weight(why, totals)
  }

  members = List.filled_by(chosen.size, i => Member {
    home: chosen[i].home,
    id: chosen[i].id,
    weighted: weights[i],
  })

  Sample { population: totals, members, homes_left_out }
}

fn is_present(panelist: Panelist, period: Period) -> Bool {
  panelist.tenure.covers(period.from) and panelist.tenure.covers(period.to)
}

fn choose_from(candidate: Candidate, totals: Population, period: Period) -> List<Chosen> {
  claim if succeeds {
    every it in result {
      it.home == candidate.id and is_from(it.id, it.cell, candidate.home, totals, period)
    }
  }

  claim if succeeds {
    every panelist in candidate.home.panelists {
      if counts(panelist, totals, period) {
        any it in result { it.id == panelist.id }
      }
    }
  }

  claim if succeeds { result.all_distinct(it => it.id) }

  Candidate { id, home, .. } = candidate
  if not home.has_distinct_panelists() { panic("`State.rules` lets no two panelists share an id") }
  region = totals.find_region(home.region) else fail unknown_region(home.region)
  var chosen = List<Chosen>()
  for at, panelist in home.panelists {
    invariant every it in chosen {
      any earlier in home.panelists[..at] { earlier.id == it.id }
    }

    if not is_present(panelist, period) { continue }
    age_group = totals.find_age_group(age_on(period.from, panelist.born)) else continue
    chosen.push(Chosen { home: id, id: panelist.id, cell: Cell { age_group, region } })
  }

  chosen
}

fn unknown_region(region: Str) -> error.Error {
  failure = error.conflict("has homes, but no population total", code: "cannot_weight")
  error.with_field(failure, "regions.{region}")
}

fn cannot_weight(why: Unweightable, totals: Population) -> error.Error {
  empty = error.conflict("has no panelist whose home reported", code: "cannot_weight")
  match why {
    :empty_age_group(i) => error.with_field(empty, "age_groups.{totals.age_group_name(i)}")
    :empty_region(i) => error.with_field(empty, "regions.{totals.regions[i].id}")
    :no_fit => error.conflict(
      "the homes that reported can't be fitted to the population",
      code: "cannot_weight",
    )
  }
}

// Kish's effective size: how many panelists of equal weight would give results as precise.
pub fn Sample.effective_size(self) -> Int {
  weights = @members.map(member => F64(member.weighted.weight))
  size = weights.sum().powi(2) / weights.sum(weight => weight * weight)
  size.round().to_int() else panic("a sample has members, and their weights are positive")
}

pub fn Sample.home_count(self) -> Int { Set.of(@members.map(member => member.home)).size }
