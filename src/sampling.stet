// Who is measured in a period, and with what weight. Nothing here knows which programs are asked
// about. That's deliberate: if the sample depended on them, adding a program could lower reach.
import error
import time { Date }
import ./days { Period }
import ./panel { Home, is_during }
import ./population { Population }
import ./state { State }
import ./weighting { Cell, Unweightable, Weighted }

pub data Member { home: Text, id: Text, weighted: Weighted }

// A home's members are next to each other.
pub data Sample { population: Population, members: List<Member>, homes_left_out: Int }

// Panelists count if they were on the panel for the whole period, and their home reported for all
// of it. Their ages and the population are those of its first day.
pub fn draw(state: State, period: Period) -> Sample {
  totals = state.population_on(period.from)
    else fail error.conflict("no population totals apply to the first day", code: "no_population")
  dates = period.from.through(period.to)
  var chosen = List<(Text, Text)>(), cells = List<Cell>(), homes_left_out = 0
  for row in state.homes.all() {
    (id, home) = (row.key(), row.value())
    present =
      home.panelists.filter(it => it.tenure.covers(period.from) and it.tenure.covers(period.to))
    if present.is_empty() { continue }
    if not has_reported(home, dates, reports_received(state, id, home, period)) {
      homes_left_out += 1
      continue
    }

    region = totals.find_region(home.region) else fail unknown_region(home.region)
    for panelist in present {
      age_group = totals.find_age_group(population.age_on(period.from, panelist.born)) else continue
      chosen.push((id, panelist.id))
      cells.push(Cell { age_group, region })
    }
  }

  if cells.is_empty() {
    fail error.conflict("no panelist's home has reported for all of this period", code: "no_sample")
  }

  weights = weighting.weigh(cells, totals) catch why { fail cannot_weight(why, totals) }
  members = List.filled_by(chosen.size, i => Member {
    home: chosen[i].0,
    id: chosen[i].1,
    weighted: weights[i],
  })

  Sample { population: totals, members, homes_left_out }
}

// Each meter and day that a report has come for.
fn reports_received(state: State, id: Str, home: Home, period: Period) -> Set<(Text, Date)> {
  var received = Set<(Text, Date)>()
  for meter in home.meters {
    for (_, _, day) in state.reports_of(id, meter.id, period).keys() {
      received.add((meter.id, day))
    }
  }

  received
}

// Silence must never pass for not watching. So on each day, the home needs a meter in service, and
// a report from every such meter.
fn has_reported(home: Home, dates: [Date], received: Set<(Text, Date)>) -> Bool {
  claim result == every day in dates {
    (any meter in home.meters { is_during(day, meter.tenure) }) and every meter in home.meters {
      if is_during(day, meter.tenure) { received.has((meter.id, day)) }
    }
  }

  // A home that sent nothing for a day is never counted.
  claim if result {
    every day in dates {
      any meter in home.meters { received.has((meter.id, day)) }
    }
  }

  for day in dates {
    if not home.meters.any(meter => meter.tenure.covers(day)) { return false }
    if home.meters.any(meter => meter.tenure.covers(day) and not received.has((meter.id, day))) {
      return false
    }
  }

  true
}

fn unknown_region(region: Str) -> error.Error {
  failure = error.conflict("has homes, but no population total", code: "cannot_weight")
  error.with_field(failure, "regions.{region}")
}

fn cannot_weight(why: Unweightable, totals: Population) -> error.Error {
  empty = error.conflict("has no panelist whose home reported", code: "cannot_weight")
  match why {
    :empty_age_group(i) => error.with_field(empty, "age_groups.{totals.age_group_name(i)}")
    :empty_region(i) => error.with_field(empty, "regions.{totals.regions[i].id}")
    :no_fit => error.conflict(
      "the homes that reported can't be fitted to the population",
      code: "cannot_weight",
    )
  }
}

// Kish's effective size: how many panelists of equal weight would give results as precise.
pub fn Sample.effective_size(self) -> Int {
  weights = @members.map(member => F64(member.weighted.weight))
  size = weights.sum().powi(2) / weights.sum(weight => weight * weight)
  size.round().to_int() else panic("a sample has members, and their weights are positive")
}

pub fn Sample.home_count(self) -> Int { Set.of(@members.map(member => member.home)).size }
