import ./weighting { Cell, Weighted }

fn viewer(home: Str, weight: Int, is_reached: Bool) -> Viewer {
  Viewer {
    who: Identity { home, id: "ann" },
    weighted: Weighted { cell: Cell { age_group: 0, region: 0 }, weight },
    is_reached,
    live: if is_reached { 600 } else { 0 },
    repeat: 0,
    catch_up: 0,
  }
}

// Each viewer is a home's Ann, who was reached, with her weight.
fn week(population: Int, viewers: [(Str, Int)]) -> Cohort {
  reached = viewers.map(((home, weight)) => viewer(home, weight, is_reached: true))
  Cohort { population, viewers: reached + [viewer("idle", one_person, is_reached: false)] }
}

test "a mean rests on different panelists, who may have the same id in different homes" {
  (one, other) = (week(9, [("h1", one_person)]), week(9, [("h2", one_person)]))
  expect mean_reach([one, one, one]).reach == Estimate { people: 1, panelists: 1 }
  expect mean_reach([one, other, one]).reach == Estimate { people: 1, panelists: 2 }
}

test "a mean is rounded only at the end, and its percent is of the mean population" {
  // Rounding each week first would give a reach of 2, and the mean of their percents is 32.5.
  mean = mean_reach([week(3, [("h1", 1_500_000)]), week(8, [("h1", 1_200_000)])])
  expect (mean.population, mean.reach.people, mean.percent.text()) == (6, 1, "24.5")

  half = mean_reach([week(1_000, [("h1", one_person)]), week(1_000, [])])
  expect (half.reach.people, half.percent.text()) == (1, "0.1")
}

test "the largest population can be reached for 53 weeks" {
  everyone = week(3_000_000_000, List.filled(30, ("h1"[..], 100_000_000 * one_person)))
  mean = mean_reach(List.filled(53, everyone))
  expect (mean.reach.people, mean.percent.text()) == (3_000_000_000, "100.0")
}
