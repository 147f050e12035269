// Promises about an average audience.
part of estimates

// Each mode is rounded by itself, so together they may be one person off.
pub proof fn modes_add_up(viewers: [Viewer], length: Int) {
  spec in_modes = average_people(viewers, length, :live)
    + average_people(viewers, length, :repeat)
    + average_people(viewers, length, :catch_up)
  claim -1 <= in_modes - average_people(viewers, length, :all_modes) <= 1

  seconds_add_up(viewers)
  if length > 0 {
    rounded_parts(
      weighted_seconds(viewers, :live),
      weighted_seconds(viewers, :repeat),
      weighted_seconds(viewers, :catch_up),
      length * one_person,
    )
  }
}

// An average audience is never more than the people that the panelists stand for.
pub proof fn average_is_within_population(viewers: [Viewer], length: Int, counted: Counted) {
  require every viewer in viewers { seconds_of(viewer, :all_modes) <= length }

  claim average_people(viewers, length, counted) * one_person
    <= viewers.sum(it => it.weighted.weight) + one_person / 2

  seconds_are_within_length(viewers, length, counted)
}
