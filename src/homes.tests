import server/scenarios { Reply }
import ./panels { the_nine, with_news }
import ./scenes {
  admin, ask_audience, enroll, march, playout, population_of, producer, researcher, send_population,
  with_server,
}

with scenarios

const ann = `{"id":"ann","born":"1980-05-17","tenure":{"from":"2027-01-02"}}`
const bo = `{"id":"bo","born":"2015-12-13","tenure":{"from":"2027-01-02","to":"2027-02-01"}}`
const tv = `{"id":"tv","tenure":{"from":"2027-01-02"}}`
const tablet = `{"id":"tablet","tenure":{"from":"2027-01-02"}}`

fn body_of(panelists: [Str], meters: [Str]) -> Text {
  "\{\"region\":\"north\",\"consented_on\":\"2027-01-02\","
    + "\"panelists\":[{panelists.join(",")}],\"meters\":[{meters.join(",")}]}"
}

test "an admin enrolls a home, and nobody else can see it" {
  with_server(() => {
    body = body_of([ann, bo], [tv])
    expect admin().put("/homes/h1", body).status() == 204
    expect admin().get("/homes/h1").body == body
    expect admin().get("/homes").json_at("items") == `[{"id":"h1","region":"north"}]`
    expect admin().get("/homes/h2").status() == 404

    for client in [playout(), researcher(), producer("fjord")] {
      expect client.get("/homes/h1").status() == 403 and client.get("/homes").status() == 403
      expect client.put("/homes/h2", body).status() == 403
    }
  })
}

test "a home that doesn't make sense is refused" {
  with_server(() => {
    for (body, field) in [
      (body_of([ann], [tv]).replace(`"consented_on":"2027-01-02",`, ""), "consented_on"),
      (body_of([], [tv]), "panelists"),
      (body_of([ann], []), "meters"),
      (body_of([ann, ann], [tv]), "panelists[0]"),
      (body_of([ann], [tv, tv]), "meters[0]"),
      (body_of([ann.replace("1980", "2030")], [tv]), "panelists[0]"),
      (body_of([ann.replace("01-02", "01-01")], [tv]), "panelists[0]"),
      (body_of([ann], [tv.replace("01-02", "01-01")]), "meters[0]"),
      (body_of([bo.replace("02-01", "01-01")], [tv]), "panelists[0].tenure"),
    ] {
      reply = admin().put("/homes/h1", body)
      expect reply.status() == 400 and reply.text_at("field") == field
    }
  })
}

test "a home may grow, but keeps its consent and everyone who was in it" {
  with_server(() => {
    expect admin().put("/homes/h1", body_of([ann], [tv])).status() == 204
    grown = body_of([bo, ann], [tablet, tv])
    expect admin().put("/homes/h1", grown).status() == 204
    expect admin().put("/homes/h1", body_of([ann], [tablet, tv])).status() == 409
    expect admin().put("/homes/h1", body_of([bo, ann], [tv])).status() == 409
    expect admin().put("/homes/h1", grown.replace("01-02", "01-03")).status() == 409
    expect admin().get("/homes/h1").body == grown
  })
}

// Saves a home that's like s1, but in this region, and perhaps with its tenures ended.
fn save_in(region: Str, home: Str, has_ended: Bool = false) -> Reply {
  var body = admin().get("/homes/s1").body.replace("south", region)
  if has_ended {
    body = body.replace(`"tenure":{`, `"tenure":{"to":"2026-01-31",`)
  }

  admin().put("/homes/{home}", body)
}

fn refuses_region(reply: Reply) -> Bool {
  reply.status() == 400 and reply.text_at("field") == "region"
}

test "a mistyped region is refused, and changes nothing" {
  with_news(the_nine, () => {
    homes = admin().get("/homes").body
    expect refuses_region(save_in("sout", "s1")) and refuses_region(save_in("sout", "new"))
    expect admin().get("/homes").body == homes
    expect ask_audience(["news"], march(2)).int_at("total.reach") == 1_633
  })
}

test "a region of any stored population will do, and a home may keep one that's gone" {
  with_news(the_nine, () => {
    send_population("2027-01-01", population_of([("isles", 100)]))
    send_population("2099-01-01", population_of([("moon", 100)]))
    for region in ["south", "isles", "moon"] { expect save_in(region, region).status() == 204 }

    expect admin().delete("/populations/2027-01-01").status() == 204
    expect save_in("isles", "isles", has_ended: true).status() == 204
    expect refuses_region(save_in("isles", "new")) and refuses_region(save_in("isles", "s2"))
  })
}

test "any region will do while no population is stored" {
  with_server(() => {
    enroll("s1", "south")
    expect save_in("sout", "new").status() == 204 and save_in("sout", "s1").status() == 204
  })
}
