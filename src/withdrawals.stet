// A home that withdraws its consent is gone from every result at once, and its keys stop working.
// Its viewing may be years long, so that's erased in the background, a batch at a time.
import error
import server/http { Request, Response }
import server/jobs
import server/saved_state { Tx }
import server/verbs { Verbs }
import ./access { Admin, Client }
import ./names { Name }
import ./state { database, State }

const reports_per_batch = 50

pub fn add_routes(edit router: http.Router<Client>) {
  router.write("DELETE /homes/:home", withdraw)
  router.background(() => {
    jobs.when_due(database, state => state.erasures.times(it => it.due), erase_batch)
  })
}

fn withdraw(admin: Admin, request: Request, home: Name) -> Response {
  database.write(request, admin.caller, (state, tx) => {
    if not state.homes.has(home) { fail error.not_found() }
    tx.allow_when_full()
    state.homes.remove(home)
    for id in state.keys.all_with_key(it => it.home, home).keys() { state.keys.remove(id) }
    state.erasures.insert(home, tx.now)
    http.empty(204)
  })
}

fn erase_batch(edit state: State, edit tx: Tx, home: Str) {
  tx.allow_when_full()
  erased = state.reports.remove_range(:under(home), reports_per_batch)
  if erased.size < reports_per_batch {
    state.erasures.remove(home)
  } else {
    // `when_due` saves nothing of a step that leaves its row's time as it was. This changes the
    // time by so little that the next batch is due at once.
    _ = state.erasures.update(home, due => { due += 1ms })
  }
}
