// Issuing and revoking the keys that everyone but an admin calls with.
import codec
import error
import json { Json }
import server/auth
import server/http { Request, Response }
import server/verbs { Verbs }
import ./access { Admin, Client }
import ./names { Title }
import ./paging { Listing, Wanted }
import ./refusals
import ./state { database, Grant, Key }

pub fn add_routes(edit router: http.Router<Client>) {
  router.read("GET /keys", list)
  router.write("POST /keys", issue)
  router.write("DELETE /keys/:id", revoke)
}

data NewKey is Json { label: Title, grant: Grant }
data KeyView is Json { id: Text, label: Text, grant: Grant }

fn list(_: Admin, request: Request, wanted: Wanted) -> Listing<KeyView> {
  database.read(request, state => {
    page = state.keys.all().page(wanted.cursor, wanted.limit, (id, key) => {
      KeyView { id, label: key.label, grant: key.grant }
    })

    Listing { items: page.items, next: page.next }
  })
}

// The reply is the only place where the token is ever shown.
fn issue(admin: Admin, request: Request, new: NewKey) -> Response {
  token = auth.new_token()
  key = Key { label: new.label, grant: new.grant, token_hash: codec.hex(token.hash) }
  database.write(request, admin.caller, (state, tx) => {
    if new.grant is :meter(wanted) {
      is_enrolled =
        state.homes.get(wanted.home) is some(home) and home.meter(wanted.meter) is not none
      refusals.check(is_enrolled, "grant", "isn't for a meter in an enrolled home")
    }

    id = tx.new_id()
    state.keys.insert(id, key)
    http.json_of(201, KeyView { id, label: new.label, grant: new.grant }).with_token("token", token)
  })
}

fn revoke(admin: Admin, request: Request, id: Str) -> Response {
  database.write(request, admin.caller, (state, tx) => {
    if not state.keys.has(id) { fail error.not_found() }
    tx.allow_when_full()
    state.keys.remove(id)
    http.empty(204)
  })
}
