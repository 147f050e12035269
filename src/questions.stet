// Reading the store for a researcher's or a producer's question, which may take minutes.
import backoff
import error
import system
import server/marks
import server/store
import ./state { database, State }

// The store cuts off a long read when it has to let go of old files, as at a compaction. All of the
// work then starts over on the newest state, so an answer never mixes two moments. That goes on
// until the request is canceled or out of time.
pub fn answer<T: Copy + Owned>(
  work: pure fn(State) -> T fails error.Error allowing marks.Rows,
) -> T {
  // In `database.read`, being cut off would end the whole request, with no failure to catch.
  backoff.retry(() => store.read_state(database.state(), work), max_attempts: system.no_limit)
}
