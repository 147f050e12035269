fn date(text: Str) -> Date { Date.parse(text) else panic("that's a date") }

test "age goes up on the birthday" {
  expect age_on(date("2027-05-16"), date("2012-05-17")) == 14
  expect age_on(date("2027-05-17"), date("2012-05-17")) == 15
  expect age_on(date("2027-06-01"), date("2012-05-17")) == 15
  expect age_on(date("2027-02-28"), date("2012-02-29")) == 14
  expect age_on(date("2027-03-01"), date("2012-02-29")) == 15
}

test "each age has one group, except below the first" {
  population = Population {
    age_groups: [AgeGroup { from_age: 3, people: 1 }, AgeGroup { from_age: 15, people: 1 }],
    regions: [Region { id: "north", people: 2 }],
  }

  expect [2, 3, 14, 15, 130].map(age => population.find_age_group(age) else -1) == [-1, 0, 0, 1, 1]
}

fn totals(from_ages: [Age], regions: [Name], people: People = 1) -> Population {
  Population {
    age_groups: from_ages.map(from_age => AgeGroup { from_age, people }),
    regions: regions.map(id => Region { id, people }),
  }
}

test "groups are the same whatever their numbers and the regions' order" {
  usual = totals([3, 15], ["north", "south"])
  expect usual.has_same_groups(totals([3, 15], ["south", "north"], 2))
  for other in [
    totals([3, 16], ["north", "south"]),
    totals([3], ["north", "south"]),
    totals([3, 15], ["north", "west"]),
    totals([3, 15], ["north"]),
  ] {
    expect not usual.has_same_groups(other) and not other.has_same_groups(usual)
  }
}
