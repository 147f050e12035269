const thirty = Threshold { panelists: 30 }

// Each panelist stands for ten people, and -1 stands for a withheld figure.
fn shown(panelists: [Int]) -> List<Int> {
  parts = panelists.map(count => Estimate { people: 10 * count, panelists: count })
  disclose_parts(parts, thirty).map(figure => figure else -1)
}

test "a figure needs the threshold's number of panelists" {
  expect disclose(Estimate { people: 9_000, panelists: 30 }, thirty) == 9_000
  expect disclose(Estimate { people: 9_000, panelists: 29 }, thirty) is none
  expect disclose(Estimate { people: 0, panelists: 0 }, thirty) is none
}

test "a withheld part takes the smallest of the others with it" {
  expect shown([50, 30, 40]) == [500, 300, 400]
  expect shown([50, 29, 40, 60]) == [500, -1, -1, 600]
  expect shown([40, 40, 0, 1]) == [-1, 400, -1, -1]
  expect shown([50, 1]) == [-1, -1]
  expect shown([20, 20]) == [-1, -1]
  expect shown([]) == []
}

test "an entry that isn't a part keeps its place, and neither hides a part nor needs hiding" {
  (small, large) = (Estimate { people: 1, panelists: 30 }, Estimate { people: 2, panelists: 40 })
  thin = Estimate { people: 3, panelists: 29 }
  expect disclose_among([none, small, none, large], thirty, otherwise: 0) == [0, 1, 0, 2]
  expect disclose_among([large, none, thin, small], thirty, otherwise: 0) == [2, 0, none, none]
  expect disclose_among([none, large], thirty, otherwise: none) == [none, 2]
}

// Each subtotal is the panelists of its shown parts together, and those of each hidden part.
// `outside` has the hidden parts that are in none.
fn subtotals_shown(subtotals: [(Int, List<Int>)], outside: [Int] = []) -> List<Int> {
  var parts = outside.map(panelists => Part { panelists, is_hidden: true, subtotal: none })
  for i, (in_shown, hidden) in subtotals {
    if in_shown > 0 {
      parts.push(Part { panelists: in_shown, is_hidden: false, subtotal: i })
    }

    parts.append(hidden.map(panelists => Part { panelists, is_hidden: true, subtotal: i }))
  }

  sums = subtotals
    .map(it => it.0 + it.1.sum())
    .map(count => Estimate { people: 10 * count, panelists: count })
  disclose_subtotals(sums, parts, thirty).map(figure => figure else -1)
}

test "a subtotal's parts count together toward the threshold" {
  expect subtotals_shown([(0, [15, 15])], [40]) == [300]
  expect subtotals_shown([(0, [15, 14])], [40]) == [-1]
  expect subtotals_shown([(0, [0, 30]), (90, [])]) == [300, 900]
  expect subtotals_shown([(60, []), (90, [])]) == [600, 900]
}

test "a subtotal is withheld if taking its shown parts from it would leave too few" {
  expect subtotals_shown([(90, [each(0, 29)])], [40]) == [-1]
  expect subtotals_shown([(90, [15, 14])], [40]) == [-1]
  expect subtotals_shown([(90, [15, 15])], [40]) == [1_200]
}

test "a subtotal is withheld if taking it from the total would leave too few" {
  expect subtotals_shown([(90, [40])], [each(0, 29)]) == [-1]
  expect subtotals_shown([(90, [40])], [15, 15]) == [1_300]
  expect subtotals_shown([(90, [40]), (0, [15, 14])]) == [-1, -1]
  expect subtotals_shown([(90, [40]), (0, [15, 14])], [1]) == [1_300, -1]
  expect subtotals_shown([(0, [20, 20])], [20]) == [-1]
}

test "the subtotal that's withheld to hide the rest is the first smallest with a hidden part" {
  expect subtotals_shown([(90, [30]), (0, [20, 20])], [1]) == [1_200, -1]
  expect subtotals_shown([(0, [10, 30]), (0, [20, 20])], [1]) == [-1, 400]
  expect subtotals_shown([(70, []), (90, [30])], [1]) == [700, -1]
}
