part of estimates

// Whether they're the same panelists with the same weights, and all who were reached still are.
pub spec fn viewers_stay_reached(before: [Viewer], after: [Viewer]) -> Bool {
  before.size == after.size and every i, viewer in before {
    after[i].weighted == viewer.weighted and (after[i].is_reached or not viewer.is_reached)
  }
}

pub proof fn more_reached_never_lowers_reach(before: [Viewer], after: [Viewer]) {
  require viewers_stay_reached(before, after)

  claim people_reached(before) <= people_reached(after)
  claim panelists_reached(before) <= panelists_reached(after)

  more_reached_weigh_more(before, after)
}

// Any part of the panel that's chosen by cell, such as a region, reaches no fewer too.
pub proof fn part_reaches_no_fewer(before: [Viewer], after: [Viewer], is_in: fn(Cell) -> Bool) {
  require viewers_stay_reached(before, after)

  claim viewers_stay_reached(
    before.filter(it => is_in(it.weighted.cell)),
    after.filter(it => is_in(it.weighted.cell)),
  )

  if before.size > 0 {
    part_reaches_no_fewer(before[..before.size - 1], after[..after.size - 1], is_in)
  }
}

pub proof fn reach_rests_on_no_more(viewers: [Viewer], few: [Identity]) {
  require viewers.all_distinct(it => it.who), reaches_only(viewers, few)

  claim panelists_reached(viewers) <= few.size

  pigeonhole(viewers.filter(it => it.is_reached), it => it.who, few)
}

pub proof fn more_reached_weigh_more(before: [Viewer], after: [Viewer]) {
  require viewers_stay_reached(before, after)

  claim reached_weight(before) <= reached_weight(after)
  claim panelists_reached(before) <= panelists_reached(after)

  if before.size > 0 {
    more_reached_weigh_more(before[..before.size - 1], after[..after.size - 1])
  }
}

pub proof fn seconds_add_up(viewers: [Viewer]) {
  claim every counted: Counted { weighted_seconds(viewers, counted) >= 0 }
  claim weighted_seconds(viewers, :all_modes)
    == weighted_seconds(viewers, :live)
      + weighted_seconds(viewers, :repeat)
      + weighted_seconds(viewers, :catch_up)

  if viewers.size > 0 { seconds_add_up(viewers[..viewers.size - 1]) }
}

proof fn seconds_are_within_length(viewers: [Viewer], length: Int, counted: Counted) {
  require every viewer in viewers { seconds_of(viewer, :all_modes) <= length }

  claim 0 <= weighted_seconds(viewers, counted) <= viewers.sum(it => it.weighted.weight) * length

  if viewers.last() is some(last) {
    seconds_are_within_length(viewers[..viewers.size - 1], length, counted)
  }
}

proof fn rounded_parts(a: Int, b: Int, c: Int, divisor: Int) {
  require a >= 0, b >= 0, c >= 0, divisor > 0

  spec off =
    nearest(a, divisor) + nearest(b, divisor) + nearest(c, divisor) - nearest(a + b + c, divisor)
  claim -1 <= off <= 1
}
