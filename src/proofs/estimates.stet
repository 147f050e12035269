part of estimates

pub proof fn more_reached_weigh_more(before: [Viewer], after: [Viewer]) {
  require viewers_stay_reached(before, after)

  claim reached_weight(before) <= reached_weight(after)
  claim panelists_reached(before) <= panelists_reached(after)

  if before.size > 0 {
    more_reached_weigh_more(before[..before.size - 1], after[..after.size - 1])
  }
}

pub proof fn seconds_add_up(viewers: [Viewer]) {
  claim every counted: Counted { weighted_seconds(viewers, counted) >= 0 }
  claim weighted_seconds(viewers, :all_modes)
    == weighted_seconds(viewers, :live)
      + weighted_seconds(viewers, :repeat)
      + weighted_seconds(viewers, :catch_up)

  if viewers.size > 0 { seconds_add_up(viewers[..viewers.size - 1]) }
}

proof fn seconds_are_within_length(viewers: [Viewer], length: Int, counted: Counted) {
  require every viewer in viewers { seconds_of(viewer, :all_modes) <= length }

  claim 0 <= weighted_seconds(viewers, counted) <= viewers.sum(it => it.weighted.weight) * length

  if viewers.last() is some(last) {
    seconds_are_within_length(viewers[..viewers.size - 1], length, counted)
  }
}

proof fn rounded_parts(a: Int, b: Int, c: Int, divisor: Int) {
  require a >= 0, b >= 0, c >= 0, divisor > 0

  spec off =
    nearest(a, divisor) + nearest(b, divisor) + nearest(c, divisor) - nearest(a + b + c, divisor)
  claim -1 <= off <= 1
}
