fn date(text: Str) -> Date { Date.parse(text) else panic("that's a date") }

test "age goes up on the birthday" {
  expect age_on(date("2027-05-16"), date("2012-05-17")) == 14
  expect age_on(date("2027-05-17"), date("2012-05-17")) == 15
  expect age_on(date("2027-06-01"), date("2012-05-17")) == 15
  expect age_on(date("2027-02-28"), date("2012-02-29")) == 14
  expect age_on(date("2027-03-01"), date("2012-02-29")) == 15
}

test "each age has one group, except below the first" {
  population = Population {
    age_groups: [AgeGroup { from_age: 3, people: 1 }, AgeGroup { from_age: 15, people: 1 }],
    regions: [Region { id: "north", people: 2 }],
  }

  expect [2, 3, 14, 15, 130].map(age => population.find_age_group(age) else -1) == [-1, 0, 0, 1, 1]
}
