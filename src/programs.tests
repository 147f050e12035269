import server/scenarios { anonymous, kill, start }
import ./scenes {
  admin, enroll, meter_of, playout, producer, program_of, researcher, send_program, with_server,
}

with scenarios

test "playout and admins add programs, and nobody else can" {
  with_server(() => {
    news = `{"title":"The News","producer":"newsroom"}`
    expect admin().put("/programs/news", news).status() == 204
    expect playout().put("/programs/news", news).status() == 204
    expect anonymous().put("/programs/news", news).status() == 401
    expect researcher().put("/programs/news", news).status() == 403
    expect producer("newsroom").put("/programs/news", news).status() == 403
    expect admin().put("/programs/News", news).status() == 404
    expect admin().put("/programs/news", `{"title":"","producer":"newsroom"}`).status() == 400
  })
}

test "a producer's list has only their own programs, on every page" {
  with_server(() => {
    for id in ["a", "c"] { send_program(id, "fjord") }
    for id in ["b", "d"] { send_program(id, "newsroom") }
    expect researcher().get("/programs").int_at("items.size") == 4

    fjord = producer("fjord")
    first = fjord.get("/programs?limit=1")
    expect first.json_at("items") == `[{"id":"a","title":"The a","producer":"fjord","genres":[]}]`
    rest = fjord.get("/programs?cursor={first.text_at("next")}")
    expect rest.body
      == `{"items":[{"id":"c","title":"The c","producer":"fjord","genres":[]}],"next":null}`
  })
}

test "all but meters may list programs" {
  with_server(() => {
    send_program("news")
    for client in [admin(), playout(), researcher(), producer("newsroom")] {
      expect client.get("/programs").int_at("items.size") == 1
    }

    enroll("h1", "north", [("ann", "1980-06-01")])
    tv = meter_of("h1")
    expect tv.get("/programs").status() == 403
  })
}

test "the catalog shows a program's genres, until it's saved without them" {
  with_server(() => {
    send_program("film", "fjord", ["nordic", "drama"])
    kill()
    start([])
    expect producer("fjord").get("/programs").json_at("items.0.genres") == `["nordic","drama"]`

    send_program("film")
    expect researcher().get("/programs").json_at("items.0.genres") == "[]"
  })
}

test "a program has up to ten genres, which are distinct ids" {
  with_server(() => {
    eleven = List.filled_by(11, i => "genre-{i}")
    send_program("film", genres: [])
    send_program("film", genres: copy eleven[..10])
    refused: List<(List<Text>, Str)> = [
      (eleven, "genres"),
      (["news", "drama", "news"], "genres"),
      (["news", "Drama"], "genres[1]"),
    ]
    for (genres, field) in refused {
      reply = admin().put("/programs/film", program_of("film", genres: genres))
      expect reply.status() == 400 and reply.text_at("field") == field
    }

    expect admin().get("/programs").int_at("items.0.genres.size") == 10
  })
}
