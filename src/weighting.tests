import random
import ./population { AgeGroup, Region }

fn population_of(age_groups: [Int], regions: [Int]) -> Population {
  Population {
    age_groups: List.filled_by(age_groups.size, i => AgeGroup {
      from_age: i,
      people: age_groups[i],
    }),
    regions: List.filled_by(regions.size, i => Region { id: "r{i}", people: regions[i] }),
  }
}

fn cells(pairs: [(Size, Size)]) -> List<Cell> {
  pairs.map(((age_group, region)) => Cell { age_group, region })
}

fn in_people(weighted: [Weighted]) -> List<Text> {
  weighted.map(it => (F64(it.weight) / F64(one_person)).to_fixed(2))
}

test "a balanced panel is fitted in proportion" {
  weighted = weigh(cells([(0, 0), (0, 1), (1, 0), (1, 1)]), population_of([600, 400], [300, 700]))
  expect in_people(weighted) == ["180.00", "420.00", "120.00", "280.00"]
}

// Raking keeps the panel's odds ratio, which is 4 here. With x people in the first cell, that gives
// x(100 + x) = 4(600 - x)(300 - x), so x = (3700 - sqrt(5050000)) / 6 = 242.13.
test "a lopsided panel gets the weights that are worked out by hand" {
  panel = cells([(0, 0), (0, 0), (0, 1), (1, 0), (1, 1), (1, 1)])
  weighted = weigh(panel, population_of([600, 400], [300, 700]))
  expect in_people(weighted) == ["121.06", "121.06", "357.87", "57.87", "171.06", "171.06"]
}

test "an empty cell is fine if the totals can still be met" {
  weighted = weigh(cells([(0, 0), (0, 1), (1, 1)]), population_of([600, 400], [300, 700]))
  expect in_people(weighted) == ["300.00", "300.00", "400.00"]
}

test "a panel that can't stand for the population isn't weighted" {
  totals = population_of([600, 400], [300, 700])
  expect weigh([], totals) fails :empty_age_group(0)
  expect weigh(cells([(0, 0), (0, 1)]), totals) fails :empty_age_group(1)
  expect weigh(cells([(0, 0), (1, 0)]), totals) fails :empty_region(1)
  expect weigh(cells([(0, 0), (1, 1)]), totals) fails :no_fit
  expect weigh(cells([(0, 0), (1, 0), (1, 1)]), totals) fails :no_fit
}

test "the check notices an age group or a region that's half a person off" {
  totals = population_of([1, 1], [1, 1])
  (a, b) = (Cell { age_group: 0, region: 0 }, Cell { age_group: 1, region: 1 })
  first = Weighted { cell: a, weight: one_person }
  for (weight, fits) in [(500_000, false), (500_001, true), (1_499_999, true), (1_500_000, false)] {
    expect adds_up([first, Weighted { cell: b, weight }], totals) == fits
  }

  for cell in cells([(0, 1), (1, 0)]) {
    expect not adds_up([first, Weighted { cell, weight: one_person }], totals)
  }
}

test "a panelist may stand for less than a millionth of a person" {
  var panel = List<Cell>()
  for i, count in [1, 1, 14, 1, 9, 1] {
    panel.grow_by(count, Cell { age_group: i / 3, region: i % 3 })
  }

  expect weigh(panel, population_of([95_242, 3], [2, 95_241, 2])).last()?.weight == 1
}

type CellCount = Int where 1 <= it <= 40
type CellPeople = Int where 1 <= it <= 10_000_000

test "a panel with someone in every cell is always weighted" (grid: [(CellCount, CellPeople); 6]) {
  var panel = List<Cell>(), by_age = [0, 0], by_region = [0, 0, 0]
  for i, (count, people) in grid {
    panel.grow_by(count, Cell { age_group: i / 3, region: i % 3 })
    by_age[i / 3] += people
    by_region[i % 3] += people
  }

  total = weigh(panel, population_of(by_age, by_region)).sum(it => it.weight)
  expect (total - by_age.sum() * one_person).abs() < one_person / 100
}

// The totals come from giving each panelist 200 to 20,000 people, so weights that fit do exist.
test "a thin panel with empty cells is weighted" (seed: u32) {
  set_time_limit(120s)
  var rng = random.new(seed)
  (age_groups, regions) = (2 + rng.below(7), 2 + rng.below(20))
  var panel = List.filled_by(max(age_groups, regions), i => Cell {
    age_group: i % age_groups,
    region: i % regions,
  })

  for _ in 0..rng.below(100) {
    panel.push(Cell { age_group: rng.below(age_groups), region: rng.below(regions) })
  }

  var by_age = List.filled(age_groups, 0), by_region = List.filled(regions, 0)
  for cell in panel {
    people = [200, 2_000, 20_000][rng.below(3)]
    by_age[cell.age_group] += people
    by_region[cell.region] += people
  }

  total = weigh(panel, population_of(by_age, by_region)).sum(it => it.weight)
  expect (total - by_age.sum() * one_person).abs() < one_person / 100
}
