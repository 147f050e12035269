part of results

proof fn groups_reach_no_less(
  before: [GroupResult],
  after: [GroupResult],
  first: Measurement,
  second: Measurement,
  least: Threshold,
  group_of: fn(Cell) -> Size,
) {
  require are_groups(before, first, least, group_of), are_groups(after, second, least, group_of)
  require before.size == after.size, estimates.reaches_no_fewer(first.viewers, second.viewers)

  claim have_no_less_reach(before, after)

  prove every i in 0..before.size {
    people_reached(first.viewers.filter(it => group_of(it.weighted.cell) == i))
      <= people_reached(second.viewers.filter(it => group_of(it.weighted.cell) == i))
  } by {
    estimates.part_reaches_no_fewer(first.viewers, second.viewers, cell => group_of(cell) == i)
    estimates.more_reached_never_lowers_reach(
      first.viewers.filter(it => group_of(it.weighted.cell) == i),
      second.viewers.filter(it => group_of(it.weighted.cell) == i),
    )
  }
}
