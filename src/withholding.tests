const thirty = Threshold { panelists: 30 }

// Each panelist stands for ten people, and -1 stands for a withheld figure.
fn shown(panelists: [Int]) -> List<Int> {
  parts = panelists.map(count => Estimate { people: 10 * count, panelists: count })
  disclose_parts(parts, thirty).map(figure => figure else -1)
}

test "a figure needs the threshold's number of panelists" {
  expect disclose(Estimate { people: 9_000, panelists: 30 }, thirty) == 9_000
  expect disclose(Estimate { people: 9_000, panelists: 29 }, thirty) is none
  expect disclose(Estimate { people: 0, panelists: 0 }, thirty) is none
}

test "a withheld part takes the smallest of the others with it" {
  expect shown([50, 30, 40]) == [500, 300, 400]
  expect shown([50, 29, 40, 60]) == [500, -1, -1, 600]
  expect shown([40, 40, 0, 1]) == [-1, 400, -1, -1]
  expect shown([50, 1]) == [-1, -1]
  expect shown([20, 20]) == [-1, -1]
  expect shown([]) == []
}
