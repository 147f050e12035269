import ./weighting { Cell }

fn watched(length: Int, live: Int, repeat: Int = 0, catch_up: Int = 0) -> Watched {
  Watched { program: 0, length, live, repeat, catch_up }
}

fn viewer(weight: Int, programs: [Watched]) -> Viewer {
  Viewer(
    Identity { home: "h1", id: "ann" },
    Weighted { cell: Cell { age_group: 0, region: 0 }, weight },
    programs,
    180,
  )
}

test "it takes enough of one program to be reached, or nearly all of a short one" {
  expect viewer(1, [watched(600, 60, 60, 60)]).is_reached
  expect not viewer(1, [watched(600, 179), watched(600, 179)]).is_reached
  expect viewer(1, [watched(90, 90)]).is_reached
  expect viewer(1, [watched(90, 88)]).is_reached
  expect not viewer(1, [watched(90, 87)]).is_reached
  expect not viewer(1, [watched(2, 0)]).is_reached
  expect not viewer(1, []).is_reached
}

test "reach counts a panelist once, and average audience counts their seconds" {
  viewers = [
    viewer(1_000 * one_person, [watched(600, 600), watched(400, 0, catch_up: 400)]),
    viewer(500 * one_person, [watched(600, 100)]),
    viewer(700 * one_person, []),
  ]

  expect reach(viewers) == Estimate { people: 1_000, panelists: 1 }
  expect average(viewers, 1_000, :all_modes) == Estimate { people: 1_050, panelists: 2 }
  expect average(viewers, 1_000, :catch_up) == Estimate { people: 400, panelists: 1 }
  expect average(viewers[2..], 0, :all_modes) == Estimate { people: 0, panelists: 0 }
}

test "half a person rounds up" {
  for (weight, people) in [(1_499_999, 1), (1_500_000, 2)] {
    viewers = [viewer(weight, [watched(600, 600)])]
    expect reach(viewers).people == people and average(viewers, 600, :live).people == people
  }
}

test "the largest population can watch for years" {
  viewers = List.filled(30, viewer(100_000_000 * one_person, [watched(1 << 30, 1 << 30)]))
  expect reach(viewers).people == 3_000_000_000
  expect average(viewers, 1 << 30, :live).people == 3_000_000_000
}

test "the modes' averages may be a person away from their total" {
  viewers = [viewer(one_person, [watched(600, 200, 200, 200)])]
  expect Counted.all.map(counted => average(viewers, 600, counted).people) == [1, 0, 0, 0]
}
