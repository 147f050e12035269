part of results

proof fn groups_reach_no_less(
  before: [GroupResult],
  after: [GroupResult],
  first: Measurement,
  second: Measurement,
  least: Threshold,
  group_of: fn(Cell) -> Size,
) {
  require are_groups(before, first, least, group_of), are_groups(after, second, least, group_of)
  require before.size == after.size, estimates.reaches_no_fewer(first.viewers, second.viewers)

  claim have_no_less_reach(before, after)

  prove every i in 0..before.size {
    people_reached(first.viewers.filter(it => group_of(it.weighted.cell) == i))
      <= people_reached(second.viewers.filter(it => group_of(it.weighted.cell) == i))
  } by {
    group_reaches_no_fewer(first.viewers, second.viewers, group_of, i)
    estimates.more_reached_never_lowers_reach(
      first.viewers.filter(it => group_of(it.weighted.cell) == i),
      second.viewers.filter(it => group_of(it.weighted.cell) == i),
    )
  }
}

proof fn group_reaches_no_fewer(
  before: [Viewer],
  after: [Viewer],
  group_of: fn(Cell) -> Size,
  group: Int,
) {
  require estimates.reaches_no_fewer(before, after)

  claim estimates.reaches_no_fewer(
    before.filter(it => group_of(it.weighted.cell) == group),
    after.filter(it => group_of(it.weighted.cell) == group),
  )

  if before.size > 0 {
    group_reaches_no_fewer(before[..before.size - 1], after[..after.size - 1], group_of, group)
  }
}
