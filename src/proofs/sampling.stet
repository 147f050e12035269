part of sampling

// Two states with the same homes and reports give the same sample.
pub proof fn ignores_programs(one: State, other: State, period: Period) {
  require identical(one.homes, other.homes), identical(one.reports, other.reports)

  claim candidates_in(one, period) == candidates_in(other, period)
}
