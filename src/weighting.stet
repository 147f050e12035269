// Weights panelists to the population by raking: scale them to fit the age groups, then to fit the
// regions, and repeat until both fit at once.
import ./population { Population }

// A weight is in millionths of a person. It's an integer so that sums are exact, and don't depend
// on the order that they're added in.
pub const one_person = 1_000_000
pub type Weight = Int where 1 <= it <= 200_000_000 * one_person

// Positions in a Population's lists. Panelists in the same cell get the same weight.
pub data Cell { age_group: Size, region: Size }
pub data Weighted { cell: Cell, weight: Weight }

pub type Unweightable = empty_age_group(Size) | empty_region(Size) | no_fit

const max_rounds = 10_000

// Returns each panelist's weight, in the order that they were given.
pub fn weigh(panelists: [Cell], population: Population) -> List<Weighted> {
  claim if succeeds { result.map(it => it.cell) == panelists }
  claim if succeeds { fits(result, population) }

  for group in 0..population.age_groups.size {
    if not panelists.any(cell => cell.age_group == group) {
      fail Unweightable.empty_age_group(group)
    }
  }

  for region in 0..population.regions.size {
    if not panelists.any(cell => cell.region == region) { fail Unweightable.empty_region(region) }
  }

  weights = rake(panelists, population)
  var weighted = List<Weighted>()
  for cell in panelists {
    weight = to_weight(weights[cell.age_group][cell.region]) else fail Unweightable.no_fit
    weighted.push(Weighted { cell, weight })
  }

  // Raking can't always succeed, as when a large region's panelists are all in a small age group.
  if not adds_up(weighted, population) { fail Unweightable.no_fit }
  weighted
}

// Whether the weights of each age group and each region are within half a person of its total.
pub spec fn fits(panelists: [Weighted], population: Population) -> Bool {
  (every i, group in population.age_groups {
    weigh_about(panelists.filter(it => it.cell.age_group == i), group.people)
  })
    and every i, region in population.regions {
      weigh_about(panelists.filter(it => it.cell.region == i), region.people)
    }
}

spec fn weigh_about(panelists: [Weighted], people: Int) -> Bool {
  (2 * people - 1) * one_person < 2 * panelists.sum(it => it.weight) < (2 * people + 1) * one_person
}

fn adds_up(panelists: [Weighted], population: Population) -> Bool {
  claim result == fits(panelists, population)

  for i, group in population.age_groups {
    total = panelists.sum(it => if it.cell.age_group == i { i128(it.weight) } else { 0 })
    if not is_close(total, group.people) { return false }
  }

  for i, region in population.regions {
    total = panelists.sum(it => if it.cell.region == i { i128(it.weight) } else { 0 })
    if not is_close(total, region.people) { return false }
  }

  true
}

fn is_close(weight: i128, people: Int) -> Bool {
  -one_person / 2 < weight - i128(people) * one_person < one_person / 2
}

// Rounds up, so that even the smallest weight isn't lost.
fn to_weight(people: F64) -> Weight? { Weight.of(try (people * F64(one_person)).ceil().to_int()) }

// Returns how many people one panelist stands for, by age group and then region. Every age group
// and region has to have a panelist.
fn rake(panelists: [Cell], population: Population) -> List<List<F64>> {
  Population { age_groups, regions } = population
  var counts = List.filled(age_groups.size, List.filled(regions.size, 0.0))
  for cell in panelists { counts[cell.age_group][cell.region] += 1.0 }

  var people = copy counts
  for _ in 0..max_rounds {
    for i, group in age_groups {
      factor = F64(group.people) / people[i].sum()
      for edit in_cell in people[i] { in_cell *= factor }
    }

    for i, region in regions {
      factor = F64(region.people) / people.sum(row => row[i])
      for edit row in people { row[i] *= factor }
    }

    // The regions were fitted last, so only the age groups can be off.
    var error = 0.0
    for i, group in age_groups { error += (people[i].sum() - F64(group.people)).abs() }
    if error < 0.00001 { break }
  }

  for i, row in counts {
    for j, count in row {
      if count > 0.0 { people[i][j] /= count }
    }
  }

  people
}
