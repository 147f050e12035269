import server/scenarios
import ./scenes { admin, playout, producer, researcher, with_server }

with scenarios

const ann = `{"id":"ann","born":"1980-05-17","tenure":{"from":"2027-01-02"}}`
const bo = `{"id":"bo","born":"2015-12-13","tenure":{"from":"2027-01-02","to":"2027-02-01"}}`
const tv = `{"id":"tv","tenure":{"from":"2027-01-02"}}`
const tablet = `{"id":"tablet","tenure":{"from":"2027-01-02"}}`

fn body_of(panelists: [Str], meters: [Str]) -> Text {
  "\{\"region\":\"north\",\"consented_on\":\"2027-01-02\","
    + "\"panelists\":[{panelists.join(",")}],\"meters\":[{meters.join(",")}]}"
}

test "an admin enrolls a home, and nobody else can see it" {
  with_server(() => {
    body = body_of([ann, bo], [tv])
    expect admin().put("/homes/h1", body).status() == 204
    expect admin().get("/homes/h1").body == body
    expect admin().get("/homes").json_at("items") == `[{"id":"h1","region":"north"}]`
    expect admin().get("/homes/h2").status() == 404

    for client in [playout(), researcher(), producer("fjord")] {
      expect client.get("/homes/h1").status() == 403 and client.get("/homes").status() == 403
      expect client.put("/homes/h2", body).status() == 403
    }
  })
}

test "a home that doesn't make sense is refused" {
  with_server(() => {
    for (body, field) in [
      (body_of([ann], [tv]).replace(`"consented_on":"2027-01-02",`, ""), "consented_on"),
      (body_of([], [tv]), "panelists"),
      (body_of([ann], []), "meters"),
      (body_of([ann, ann], [tv]), "panelists[0]"),
      (body_of([ann], [tv, tv]), "meters[0]"),
      (body_of([ann.replace("1980", "2030")], [tv]), "panelists[0]"),
      (body_of([ann.replace("01-02", "01-01")], [tv]), "panelists[0]"),
      (body_of([ann], [tv.replace("01-02", "01-01")]), "meters[0]"),
      (body_of([bo.replace("02-01", "01-01")], [tv]), "panelists[0].tenure"),
    ] {
      reply = admin().put("/homes/h1", body)
      expect reply.status() == 400 and reply.text_at("field") == field
    }
  })
}

test "a home may grow, but keeps its consent and everyone who was in it" {
  with_server(() => {
    expect admin().put("/homes/h1", body_of([ann], [tv])).status() == 204
    grown = body_of([bo, ann], [tablet, tv])
    expect admin().put("/homes/h1", grown).status() == 204
    expect admin().put("/homes/h1", body_of([ann], [tablet, tv])).status() == 409
    expect admin().put("/homes/h1", body_of([bo, ann], [tv])).status() == 409
    expect admin().put("/homes/h1", grown.replace("01-02", "01-03")).status() == 409
    expect admin().get("/homes/h1").body == grown
  })
}
