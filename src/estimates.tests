import ./weighting { Cell }

fn watched(length: Int, live: Int, repeat: Int = 0, catch_up: Int = 0) -> Watched {
  Watched { program: 0, length, live, repeat, catch_up }
}

fn viewer(weight: Int, programs: [Watched], home: Str = "h1") -> Viewer {
  Viewer(
    Identity { home, id: "ann" },
    Weighted { cell: Cell { age_group: 0, region: 0 }, weight },
    programs,
    180,
  )
}

test "it takes enough of one program to be reached, or nearly all of a short one" {
  expect viewer(1, [watched(600, 60, 60, 60)]).is_reached
  expect not viewer(1, [watched(600, 179), watched(600, 179)]).is_reached
  expect viewer(1, [watched(90, 90)]).is_reached
  expect viewer(1, [watched(90, 88)]).is_reached
  expect not viewer(1, [watched(90, 87)]).is_reached
  expect not viewer(1, [watched(2, 0)]).is_reached
  expect not viewer(1, []).is_reached
}

test "reach counts a panelist once, and average audience counts their seconds" {
  viewers = [
    viewer(1_000 * one_person, [watched(600, 600), watched(400, 0, catch_up: 400)]),
    viewer(500 * one_person, [watched(600, 100)]),
    viewer(700 * one_person, []),
  ]

  expect reach(viewers) == Estimate { people: 1_000, panelists: 1 }
  expect average(viewers, 1_000, :all_modes) == Estimate { people: 1_050, panelists: 2 }
  expect average(viewers, 1_000, :catch_up) == Estimate { people: 400, panelists: 1 }
  expect average(viewers[2..], 0, :all_modes) == Estimate { people: 0, panelists: 0 }
}

test "half a person rounds up" {
  for (weight, people) in [(1_499_999, 1), (1_500_000, 2)] {
    viewers = [viewer(weight, [watched(600, 600)])]
    expect reach(viewers).people == people and average(viewers, 600, :live).people == people
  }
}

test "the largest population can watch for years" {
  viewers = List.filled(30, viewer(100_000_000 * one_person, [watched(1 << 30, 1 << 30)]))
  expect reach(viewers).people == 3_000_000_000
  expect average(viewers, 1 << 30, :live).people == 3_000_000_000
}

test "the modes' averages may be a person away from their total" {
  viewers = [viewer(one_person, [watched(600, 200, 200, 200)])]
  expect Counted.all.map(counted => average(viewers, 600, counted).people) == [1, 0, 0, 0]
}

// Each viewer is a home's Ann, who was reached, with her weight.
fn week(population: Int, viewers: [(Str, Int)]) -> Cohort {
  reached = viewers.map(((home, weight)) => viewer(weight, [watched(600, 600)], home))
  Cohort { population, viewers: reached + [viewer(one_person, [], "idle")] }
}

test "a mean rests on different panelists, who may have the same id in different homes" {
  (one, other) = (week(9, [("h1", one_person)]), week(9, [("h2", one_person)]))
  expect mean_reach([one, one, one]).reach == Estimate { people: 1, panelists: 1 }
  expect mean_reach([one, other, one]).reach == Estimate { people: 1, panelists: 2 }
}

test "a mean is rounded only at the end, and its percent is of the mean population" {
  // Rounding each week first would give a reach of 2, and the mean of their percents is 32.5.
  mean = mean_reach([week(3, [("h1", 1_500_000)]), week(8, [("h1", 1_200_000)])])
  expect (mean.population, mean.reach.people, mean.percent.text()) == (6, 1, "24.5")

  half = mean_reach([week(1_000, [("h1", one_person)]), week(1_000, [])])
  expect (half.reach.people, half.percent.text()) == (1, "0.1")
}

test "the largest population can be reached for 53 weeks" {
  everyone = week(3_000_000_000, List.filled(30, ("h1"[..], 100_000_000 * one_person)))
  mean = mean_reach(List.filled(53, everyone))
  expect (mean.reach.people, mean.percent.text()) == (3_000_000_000, "100.0")
}
