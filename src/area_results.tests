// Tests areas on random panels of many thin regions, against a reader who adds and subtracts all
// that an answer shows. A set of regions is a number, with a bit for each.
import random { Rng }
import ./estimates { Identity }
import ./population { AgeGroup, Population, Region }
import ./sampling { Sample }
import ./weighting { one_person, Weighted }

const program_seconds = 600

fn random_panel(edit rng: Rng) -> Measurement {
  regions = List.filled_by(2 + rng.below(6), i => Region { id: "r{i}", people: 100 + i })
  population = Population {
    age_groups: [AgeGroup { from_age: 3, people: regions.sum(it => it.people) }],
    regions,
  }

  var viewers = List<Viewer>()
  for number in 0..rng.below(6 * regions.size) {
    cell = Cell { age_group: 0, region: rng.below(regions.size) }
    live = max(rng.below(program_seconds) - 100, 0)
    viewers.push(Viewer {
      who: Identity { home: "h{number}", id: "ann" },
      weighted: Weighted { cell, weight: 1 + rng.below(9 * one_person) },
      is_reached: live >= 180,
      live,
      repeat: 0,
      catch_up: 0,
    })
  }

  spec sample = Sample { population, members: [], homes_left_out: 0 }
  Measurement { population, length: program_seconds, viewers, sample: proof_only(sample) }
}

fn random_areas(edit rng: Rng, totals: Population) -> Areas {
  var unused = totals.regions.map(region => region.id), asked = List<Area>()
  rng.shuffle(edit unused)
  while unused.size >= 2 and (asked.is_empty() or rng.below(4) > 0) {
    size = min(2 + rng.below(2), unused.size)
    asked.push(Area { id: "a{asked.size}", regions: unused.split_off(unused.size - size) })
  }

  asked
}

fn bits_of(area: Area) -> Int {
  area.regions.sum(id => 1 << (id[1..].to_int() else panic("an id ends in its position")))
}

fn has_bit(set: Int, region: Int) -> Bool { (set & (1 << region)) != 0 }

// Every set of regions whose figure follows from those of the `shown` sets.
fn worked_out_from(shown: [Int]) -> Set<Int> {
  var known = Set<Int>(), waiting = copy shown
  while waiting.pop() is some(set) {
    if set == 0 or not known.add(set) { continue }
    for other in known {
      if [0, set, other].has(set & other) { waiting.push(set ^ other) }
    }
  }

  known
}

fn share_of(viewer: Viewer, is_reach: Bool) -> F64 {
  if is_reach { F64(Int(viewer.is_reached)) } else { F64(viewer.live) / F64(program_seconds) }
}

fn behind(measured: Measurement, set: Int, is_reach: Bool) -> List<Viewer> {
  measured.viewers.filter(
    it => has_bit(set, it.weighted.cell.region) and share_of(it, is_reach) > 0.0
  )
}

type Outcome = shown | too_thin | gives_away_own | gives_away_others

// Checks the answer to a random question, and returns what became of each area's figure.
fn checked_outcomes(seed: u32, is_reach: Bool) -> List<Outcome> {
  var rng = random.new(seed)
  measured = random_panel(edit rng)
  asked = random_areas(edit rng, measured.population)
  least = Threshold { panelists: 2 + rng.below(3) }
  answer = break_down(measured, least, asked)
  expect Breakdown { ..answer, areas: none } == break_down(measured, least)

  rows = answer.areas else panic("they were asked for")
  expect rows.map(row => row.group) == asked.map(area => Text(area.id))
  figures = (rows + answer.regions).map(row => if is_reach {
    row.reach
  } else {
    row.average_audience
  }) + [if is_reach { answer.total.reach } else { answer.total.average_audience }]

  count = answer.regions.size
  sets = asked.map(area => bits_of(area)) + List.filled_by(count, i => 1 << i) + [(1 << count) - 1]
  shown = List.filled_by(sets.size, i => figures[i].map(_ => sets[i])).filter_map(it => it)

  var outcomes = List<Outcome>()
  for i, row in rows {
    expect row.population
      == List.filled_by(count, at => if has_bit(sets[i], at) { 100 + at } else { 0 }).sum()

    // It's shown just if nothing thin could then be worked out.
    thin = worked_out_from(shown + [sets[i]])
      .keys()
      .filter(set => behind(measured, set, is_reach).size < least.panelists)
    expect (figures[i] is not none) == thin.is_empty()

    if figures[i] is some(people) {
      weight = behind(measured, sets[i], is_reach)
        .sum(it => F64(it.weighted.weight) * share_of(it, is_reach))
      expect (F64(people) - weight / F64(one_person)).abs() < 0.500_001
      outcomes.push(:shown)
    } else if thin.has(sets[i]) {
      outcomes.push(:too_thin)
    } else {
      is_inside = thin.any(set => (set & sets[i]) == set)
      outcomes.push(if is_inside { :gives_away_own } else { :gives_away_others })
    }
  }

  outcomes
}

test "an area is shown just if nothing thin can then be worked out" (seed: u32, is_reach: Bool) {
  _ = checked_outcomes(seed, is_reach)
}

test "the reader meets areas that are shown, and ones that are withheld for each reason" {
  is_reach = each(true, false)
  outcomes = List.filled_by(500, seed => checked_outcomes(u32(seed), is_reach)).flat_map(it => it)
  for outcome in Outcome.all { expect outcomes.count(it => it == outcome) >= 10 }
}
