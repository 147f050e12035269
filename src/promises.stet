// Rules that compare two questions. Nothing calls this code: `stet prove` proves it.
import ./measuring { Query }
import ./results
import ./state { State }
import ./withholding { Threshold }

// Asks the same question about some programs, and then about those and more. If the first gets an
// answer, so does the second, and no reach in it is lower. A total that was shown is still shown.
pub fn more_programs_never_lower_reach(
  state: State,
  query: Query,
  more: Set<Text>,
  least: Threshold,
) -> ProofOnly<Bool> fails nothing {
  proved require every program in query.programs { more.has(program) }

  claim result

  wider = Query { ..query, programs: more }
  first = measuring.measure(state, query) catch _ { return proof_only(true) }
  second = measuring.measure(state, wider) catch _ { return proof_only(false) }
  prove first.sample == second.sample
  proof measuring.more_programs_reach_no_fewer(first, second, state, query, wider)
  (before, after) = (results.break_down(first, least), results.break_down(second, least))
  proof results.more_reached_shows_no_less(before, after, first, second, least)
  proof_only(results.shows_no_less_reach(before, after))
}
