import tasks
import server/scenarios { kill, start }
import ./scenes { admin, holder_of, issue_key, playout, researcher, with_server }

with scenarios

test "a key works, even after a crash, until it's revoked" {
  with_server(() => {
    issued = issue_key("Rut", `{"role":"researcher"}`)
    (rut, path) = (holder_of(issued), "/keys/{issued.text_at("id")}")
    kill()
    start([])
    expect rut.get("/programs").status() == 200

    listed = admin().get("/keys")
    expect listed.text_at("items.0.label") == "Rut" and not listed.contains(issued.text_at("token"))

    expect admin().delete(path).status() == 204
    expect rut.get("/programs").status() == 401
    expect admin().delete(path).status() == 404
  })
}

test "only an admin manages keys, and no key makes an admin" {
  with_server(() => {
    for client in [playout(), researcher()] {
      expect client.post("/keys", `{"label":"x","grant":{"role":"playout"}}`).status() == 403
      expect client.get("/keys").status() == 403
    }

    expect issue_key("x", `{"role":"admin"}`).status() == 400
    expect issue_key("x", `{"role":"producer"}`).status() == 400
  })
}

test "nothing is saved with a key once its revocation has been answered" {
  with_server(() => {
    issued = issue_key("playout", `{"role":"playout"}`)
    slow = holder_of(issued).with_slow_body(5s)
    statuses = tasks.map_index(2, i => {
      if i == 0 {
        return slow.put("/programs/a", `{"title":"A","producer":"fjord"}`).status()
      }

      scenarios.wait(1s)
      admin().delete("/keys/{issued.text_at("id")}").status()
    })

    // The server library drops the slow request with a 503, and it's the retry that gets the 401.
    expect statuses == [503, 204]
    expect slow.put("/programs/a", `{"title":"A","producer":"fjord"}`).status() == 401
    expect admin().get("/programs").int_at("items.size") == 0
  })
}
