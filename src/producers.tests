import server/scenarios { TestClient }
import server/two_worlds
import ./panels { the_nine, with_evening, with_news }
import ./scenes {
  admin, airing, ask_audience, february, interval, march, producer, send_log, send_program,
  send_report,
}

with scenarios

fn summary_of(program: Str, to: Str = "02") -> Text {
  "/programs/{program}/summary?from=2027-02-01&to=2027-02-{to}"
}

test "a producer gets the same totals for their program as a researcher does" {
  with_evening(() => {
    summary = producer("fjord").get(summary_of("film"))
    expect summary.text_at("title") == "The film" and summary.int_at("total.reach") == 7_200
    expect summary.json_at("total")
      == ask_audience(["film"], february(1), february(2)).json_at("total")
    expect producer("newsroom").get(summary_of("unaired")).json_at("total.reach") == "null"
  })
}

test "another producer's program looks as if it didn't exist" {
  with_evening(() => {
    fjord = producer("fjord")
    theirs = fjord.get(summary_of("news"))
    expect theirs.status() == 404 and theirs.body == fjord.get(summary_of("nothing")).body

    send_program("film", "newsroom")
    expect fjord.get(summary_of("film")).status() == 404
    expect scenes.playout().get(summary_of("film")).status() == 403
  })
}

// The secret's id comes before, between and after Fjord's own, since a page's cursor could name it.
test "a producer can't tell that another has a program" {
  set_time_limit(5m)
  secret = each("drama", "game", "weather")
  two_worlds.run(scenes.with_server, worlds => {
    for id in ["film", "quiz"] { send_program(id, "fjord") }
    _ = worlds.secretly(owner: producer("newsroom"), outsiders: [producer("fjord")], () => {
      admin().put("/programs/{secret}", `{"title":"The Secret","producer":"newsroom"}`)
    })

    worlds.also_get(["/programs?limit=1", "/programs?limit=2", summary_of(secret)])
  })
}

fn seen_by(maker: TestClient) -> List<(Int, Text)> {
  paths = ["film", "news", "unaired"].flat_map(id => [summary_of(id), summary_of(id, to: "01")])
  scenes.contents_of((paths + ["/programs"]).map(path => maker.get(path)))
}

// With a panel's dates in its scene, two_worlds has more questions to try than a test may send.
test "a producer can't tell when another's programs aired, or who watched them" {
  with_evening(() => {
    (fjord, newsroom) = (producer("fjord"), producer("newsroom"))
    (own, theirs) = (seen_by(fjord), seen_by(newsroom))
    expect own[0].0 == 200

    film = airing("film", february(1), "20:00:00", "21:00:00")
    before = airing("unaired", february(1), "19:00:00", "20:00:00")
    after = airing("news", february(1), "21:00:00", "22:00:00", "repeat")
    for aired in [[film][..], [before, film][..], [before, film, after][..]] {
      send_log("tv1", february(1), aired)
      expect seen_by(fjord) == own and seen_by(newsroom) != theirs
    }
  })
}

test "a summary refuses a parameter that it doesn't take, whoever's program it is" {
  with_news("", () => {
    send_report(the_nine, march(2), [interval("adult", march(2), "12:00:00", "12:05:00")])
    send_program("film", "fjord")
    (newsroom, dates) = (producer("newsroom"), "from=2026-03-02&to=2026-03-02")
    expect newsroom.get("/programs/news/summary?{dates}").int_at("total.reach") == 1_633

    for (name, value) in [("min_seconds", "900"), ("region", "north")] {
      own = newsroom.get("/programs/news/summary?{dates}&{name}={value}")
      expect own.status() == 400 and own.text_at("field") == name
      for other in ["film", "missing", "Not-An-Id"] {
        reply = newsroom.get("/programs/{other}/summary?{dates}&{name}={value}")
        expect reply.status() == 400 and reply.body == own.body
      }
    }

    misspelled = dates.replace("from", "form")
    expect newsroom.get("/programs/news/summary?{misspelled}").text_at("field") == "form"
    escaped = dates.replace("from", "%66rom")
    expect newsroom.get("/programs/news/summary?{escaped}&").status() == 200
    expect newsroom.get("/programs/Not-An-Id/summary?{dates}").status() == 404
  })
}

test "a summary ignores no parameter, wherever it comes" (name: Text, value: Text?, place: u8) {
  if name == "from" or name == "to" { return }
  var parameters: List<Text> = ["from=2027-02-01", "to=2027-02-02"]
  extra = name.percent_encode() + (value.map(it => "={it.percent_encode()}") else "")
  if extra.is_empty() { return }
  parameters.insert(place % 3, extra)
  scenes.with_server(() => {
    reply = producer("fjord").get("/programs/film/summary?{parameters.join("&")}")
    expect reply.status() == 400
    if not name.is_empty() { expect reply.text_at("field") == name }
  })
}
