import server/scenarios { Reply }
import ./panels { the_twelve, with_news }
import ./scenes {
  admin, airing, ask_audience, column, enroll, interval, march, meter_of, playing, playout,
  population_of, producer, researcher, send_log, send_population, send_program, send_report,
}

with scenarios

// Five homes of one adult, whose meters report from 2 to 22 March, except as `unsent` says. While
// all report, a northerner stands for 200 people and a southerner for 300.
fn with_march(unsent: [(Str, Int)], scene: fn()) {
  scenes.with_server(() => {
    send_population("2026-01-01", population_of([("north", 400), ("south", 900)]))
    aired: List<(Text, List<Text>, Int, List<Str>)> = [
      ("news-1", ["news"], 2, ["n1", "n2", "s1", "s2"]),
      ("film", ["drama", "nordic"], 3, ["s1", "s3"]),
      ("news-2", ["news"], 9, ["n1", "s1", "s2"]),
      ("news-3", ["news"], 16, ["n1", "s1"]),
    ]

    for (id, genres, day, _) in aired {
      send_program(id, genres: genres)
      send_log("tv1", march(day), [airing(id, march(day), "12:00:00", "12:30:00")])
    }

    for home in ["n1", "n2", "s1", "s2", "s3"] {
      enroll(home, region_of(home))
      for day in 2..=22 {
        if unsent.has((home, day)) { continue }
        has_watched = aired.any(it => it.2 == day and it.3.has(home))
        seen = [interval("adult", march(day), "12:00:00", "12:30:00")]
        send_report(home, march(day), if has_watched { seen[..] } else { [] })
      }
    }

    scene()
  })
}

fn region_of(home: Str) -> Text {
  if home.starts_with("n") { "north" } else { "south" }
}

const news = `,"genres":["news"]`

// The weeks begin on 2, 9 and 16 March 2026.
fn ask(more: Str = news, from: Str = "2026-03-02", weeks: Int = 3) -> Reply {
  researcher().post("/weekly-reach", "\{\"from\":\"{from}\",\"weeks\":{weeks}{more}}")
}

fn weekly(reply: Reply, field: Str = "reach") -> Text { column(reply, "weeks", field) }

test "each week of a genre is listed, with their average in all and in each group" {
  with_march([], () => {
    expect ask().body
      == `{"weeks":[{"from":"2026-03-02","panelists":5,"reach":1000,"error":null},`
        + `{"from":"2026-03-09","panelists":5,"reach":800,"error":null},`
        + `{"from":"2026-03-16","panelists":5,"reach":500,"error":null}],`
        + `"total":{"weeks":3,"population":1300,"reach":767,"percent":59.0},`
        + `"age_groups":[{"group":"3+","population":1300,"reach":767,"percent":59.0}],`
        + `"regions":[{"group":"north","population":400,"reach":267,"percent":66.7},`
        + `{"group":"south","population":900,"reach":500,"percent":55.6}]}`
  })
}

test "with neither list a question covers the catalog, and with both it covers both" {
  with_march([], () => {
    all = ask("")
    expect weekly(all) == "1300 800 500"
    expect all.json_at("total") == `{"weeks":3,"population":1300,"reach":867,"percent":66.7}`
    expect column(all, "regions") == "267 600"
    expect ask(`,"programs":null,"genres":null`).body == all.body
    expect ask(news + `,"programs":["film"]`).body == all.body
    expect ask(`,"genres":["news","drama","nordic"]`).body == all.body

    // The present genres apply to past weeks.
    send_program("film", genres: ["news"])
    expect ask().body == all.body
  })
}

test "a home that misses a day is left out of that week alone" {
  with_march([("s3", 11)], () => {
    reply = ask()
    expect weekly(reply, "panelists") == "5 4 5" and weekly(reply) == "1000 1100 500"
    expect reply.int_at("total.reach") == 867 and column(reply, "regions") == "267 600"
  })
}

test "a week that can't be measured is listed with its error, and left out of the rest" {
  with_march([], () => {
    four = ask(weeks: 4)
    expect four.json_at("weeks.3")
      == `{"from":"2026-03-23","panelists":null,"reach":null,"error":"no_sample"}`
    expect four.body.replace(",{four.json_at("weeks.3")}", "") == ask().body
  })
}

test "if no week can be measured, the question is refused as the first is" {
  with_march([("n1", 22), ("n2", 22)], () => {
    for (from, to, code) in [
      ("2026-03-23", "2026-03-29", "no_sample"),
      ("2025-12-29", "2026-01-04", "no_population"),
      ("2026-03-16", "2026-03-22", "cannot_weight"),
    ] {
      reply = ask(from: from, weeks: 2)
      expect reply.status() == 409 and reply.text_at("error") == code
      expect reply.body == ask_audience(["film"], from, to).body
    }
  })
}

test "a week with too few viewers is withheld, along with the smallest other" {
  with_march([], () => {
    send_report("s1", march(16), [])
    reply = ask()
    expect weekly(reply) == "1000 null null"

    // Withheld weeks still count toward the average.
    expect reply.json_at("total") == `{"weeks":3,"population":1300,"reach":667,"percent":51.3}`
    expect column(reply, "regions") == "267 400"
  })
}

test "a week that can't be measured hides no other, and the weeks after it keep their own reach" {
  with_news("s1 s2", () => {
    for day in 3..=29 {
      if day != 9 { send_report(the_twelve, march(day), []) }
    }

    for (homes, day) in [("w1 w2", march(16)), ("n1", march(23))] {
      send_report(homes, day, [interval("adult", day, "15:00:00", "15:30:00", playing("news"))])
    }

    reply = ask("", weeks: 4)
    expect weekly(reply, "error") == `null "no_sample" null null`
    expect weekly(reply) == "null null 400 null"
    expect reply.json_at("total") == `{"weeks":3,"population":2000,"reach":378,"percent":18.9}`
  })
}

test "one panelist is too few however many weeks they watch, and two in different weeks are enough" {
  with_march([], () => {
    for (home, day) in [("s1", 9), ("s2", 9), ("s1", 16)] { send_report(home, march(day), []) }
    alone = ask(from: "2026-03-09", weeks: 2)
    expect alone.json_at("total") == `{"weeks":2,"population":1300,"reach":null,"percent":null}`

    send_report("n1", march(16), [])
    send_report("n2", march(16), [interval("adult", march(16), "12:00:00", "12:30:00")])
    in_turn = ask(from: "2026-03-09", weeks: 2)
    expect weekly(in_turn) == "null null" and in_turn.int_at("total.reach") == 200
  })
}

test "a region that rests on one panelist is withheld, along with the other" {
  with_march([], () => {
    reply = ask(from: "2026-03-09", weeks: 2)
    expect weekly(reply) == "800 500"
    expect reply.json_at("total") == `{"weeks":2,"population":1300,"reach":650,"percent":50.0}`
    expect column(reply, "regions") == "null null"
    expect column(reply, "regions", "percent") == "null null"

    // The north is still too thin in each week, but now has two panelists in all.
    send_report("n1", march(16), [])
    send_report("n2", march(16), [interval("adult", march(16), "12:00:00", "12:30:00")])
    expect column(ask(from: "2026-03-09", weeks: 2), "regions") == "200 450"
  })
}

test "the population's numbers and its regions' order may change" {
  with_march([], () => {
    send_population("2026-03-09", population_of([("south", 1_200), ("north", 400)]))
    reply = ask()
    expect weekly(reply) == "1000 1000 600"
    expect reply.json_at("total") == `{"weeks":3,"population":1500,"reach":867,"percent":57.8}`
    expect reply.json_at("regions")
      == `[{"group":"north","population":400,"reach":267,"percent":66.7},`
        + `{"group":"south","population":1100,"reach":600,"percent":54.5}]`
  })
}

test "measured weeks must have the same age groups and regions" {
  with_march([], () => {
    send_population("2026-03-09", population_of([("south", 1_200), ("north", 400)], [4]))
    expect ask().status() == 409 and ask().text_at("error") == "groups_changed"

    // Nobody lives in the west, so only the last week is measured, and it sets the groups.
    send_population(
      "2026-01-01",
      population_of([("north", 400), ("south", 900), ("west", 100)], [4]),
    )
    expect admin().delete("/populations/2026-03-09").status() == 204
    send_population("2026-03-16", population_of([("south", 900), ("north", 400)], [4]))
    expect weekly(ask(), "error") == `"cannot_weight" "cannot_weight" null`
    expect column(ask(), "regions", "group") == `"south" "north"`

    // Now the first week has a region that the last lacks.
    enroll("w1", "west")
    for day in 2..=8 { send_report("w1", march(day), []) }
    expect ask(weeks: 2).status() == 200 and ask().text_at("error") == "groups_changed"
  })
}

test "someone who moves up an age group counts in each for the weeks that they were in it" {
  with_march([], () => {
    send_population("2026-01-01", population_of([("north", 400), ("south", 900)], [3, 40]))
    for home in ["n2", "s3"] { enroll(home, region_of(home), [("adult", "2000-01-01")]) }
    enroll("s2", "south", [("adult", "1986-03-05")])

    // The young are reached only in the first week, when s2 is still one of them beside n2.
    reply = ask()
    expect column(reply, "age_groups", "group") == `"3-39" "40+"`
    expect not column(reply, "age_groups").contains("null")
    send_report("s2", march(2), [])
    expect column(ask(), "age_groups") == "null null"
  })
}

test "weeks begin on any day, and catch-up counts when it's watched" {
  with_march([], () => {
    expect weekly(ask("", "2026-03-03", weeks: 2)) == "1100 500"
    send_report("s3", march(22), [
      interval("adult", march(22), "12:00:00", "12:30:00", playing("news-1")),
    ])
    expect weekly(ask()) == "1000 800 800"
  })
}

test "it takes three minutes to be reached, unless the researcher says otherwise" {
  with_march([], () => {
    send_report("s2", march(22), [
      interval("adult", march(22), "12:00:00", "12:30:00", playing("news-1", 1_620)),
    ])
    send_report("s3", march(22), [
      interval("adult", march(22), "12:00:00", "12:30:00", playing("news-1", 1_621)),
    ])
    expect weekly(ask()) == "1000 800 800"
    expect weekly(ask(news + `,"min_seconds":179`)) == "1000 800 1100"
  })
}

test "a bad question is refused with the field that's wrong" {
  with_march([], () => {
    expect ask(weeks: 53).int_at("weeks.size") == 53
    expect ask(from: "9999-12-25", weeks: 1).status() == 409
    for (reply, field) in [
      (ask(weeks: 0), "weeks"),
      (ask(weeks: 54), "weeks"),
      (ask(from: "9999-12-25", weeks: 2), "weeks"),
      (ask(from: "2026-02-30"), "from"),
      (ask(`,"genres":[]`), "genres"),
      (ask(`,"genres":["news","sport"]`), "genres[1]"),
      (ask(`,"programs":[]`), "programs"),
      (ask(`,"programs":["film","flim"]`), "programs[1]"),
      (ask(`,"min_seconds":0`), "min_seconds"),
    ] {
      expect reply.status() == 400 and reply.text_at("field") == field
    }
  })
}

test "only a researcher may ask for weekly reach" {
  with_march([], () => {
    for client in [admin(), producer("newsroom"), playout(), meter_of("n1")] {
      expect client.post("/weekly-reach", "\{\"from\":\"2026-03-02\",\"weeks\":3{news}}").status()
        == 403
    }
  })
}
