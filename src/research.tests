import server/scenarios
import ./panels { with_evening, with_news }
import ./scenes {
  admin, airing, ask_audience, column, february, interval, log_of, march, playing, playout,
  producer, question_of, send_log, send_report,
}

with scenarios

// The northern Anns see the film live, and their Bos see the repeat. The southern Anns see half of
// it live, and all of it on demand.
test "live, repeat and catch-up viewing add up, and each panelist is reached once" {
  with_evening(() => {
    expect ask_audience(["film"], february(1), february(2)).json_at("total")
      == `{"program_seconds":3600,"population":10000,"reach":7200,`
        + `"average_audience":7200,"average_by_mode":{"live":3900,"repeat":1200,"catch_up":2100}}`
    expect ask_audience(["film", "film"], february(1), february(2)).body
      == ask_audience(["film"], february(1), february(2)).body
  })
}

test "adding a program adds only those whom the others didn't reach" {
  with_evening(() => {
    expect ask_audience(["news"], february(1), february(2)).int_at("total.reach") == 4_600
    both = ask_audience(["film", "news"], february(1), february(2))
    expect both.int_at("total.reach") == 10_000

    // The averages are (1200 * 3600 + 2800 * 300) / 4500 and (1800 * 4500 + 1200 * 3600) / 4500.
    expect both.json_at("age_groups.1")
      == `{"group":"45+","population":4000,"reach":4000,"average_audience":1147}`
    expect both.json_at("regions.0")
      == `{"group":"north","population":3000,"reach":3000,"average_audience":2760}`
    expect ask_audience(["film", "news", "unaired"], february(1), february(2)).body == both.body
  })
}

test "the period says which viewing counts, and a researcher says how much is enough" {
  with_evening(() => {
    expect ask_audience(["film"], february(1)).json_at("total.average_by_mode")
      == `{"live":3900,"repeat":0,"catch_up":0}`
    expect ask_audience(["film"], february(2)).int_at("total.reach") == 5_400
    expect ask_audience(["news"], february(1), february(2), min_seconds: 300).int_at("total.reach")
      == 4_600
    expect ask_audience(["news"], february(1), february(2), min_seconds: 301).int_at("total.reach")
      == 1_800
  })
}

test "a group with too few viewers is withheld, and can't be had from the total" {
  with_evening(() => {
    reply = ask_audience(["film"], february(1))
    expect reply.int_at("total.reach") == 6_000
    expect reply.json_at("age_groups")
      == `[{"group":"3-44","population":6000,"reach":null,"average_audience":null},`
        + `{"group":"45+","population":4000,"reach":null,"average_audience":null}]`
    expect reply.int_at("regions.0.reach") == 1_800

    expect ask_audience(["unaired"], february(1), february(2)).json_at("total")
      == `{"program_seconds":0,"population":10000,"reach":null,`
        + `"average_audience":null,"average_by_mode":{"live":null,"repeat":null,"catch_up":null}}`
  })
}

test "reach and average audience may each withhold another region to hide a thin one" {
  with_news("a1 n1 n2 w1 w2 s1 s2 s3", () => {
    send_report("n3", march(2), [interval("adult", march(2), "12:00:00", "12:00:01")])
    reply = ask_audience(["news"], march(2))
    expect column(reply, "regions") == "null null 400 900"
    expect column(reply, "regions", "average_audience") == "null 267 null 900"
  })
}

test "an unused mode is 0, and hides no other" {
  with_news("s1 s2", () => {
    send_log("tv1", march(2), [airing("news", march(2), "12:00:00", "12:30:00", "repeat")])
    for (homes, average, by_mode) in [
      ("w1", 800, `{"live":0,"repeat":null,"catch_up":null}`),
      ("w1 w2", 1_000, `{"live":0,"repeat":600,"catch_up":400}`),
    ] {
      send_report(homes, march(2), [
        interval("adult", march(2), "15:00:00", "15:30:00", playing("news")),
      ])
      reply = ask_audience(["news"], march(2))
      expect reply.int_at("total.average_audience") == average
      expect reply.json_at("total.average_by_mode") == by_mode
    }
  })
}

test "a corrected log changes what earlier reports are credited to" {
  with_evening(() => {
    log = log_of([airing("unaired", february(1), "19:00:00", "19:15:00")])
    expect playout().put("/channels/tv1/logs/2027-02-01", log).status() == 204
    expect ask_audience(["unaired"], february(1), february(2)).int_at("total.reach") == 4_600
    expect ask_audience(["news"], february(1), february(2)).json_at("total.reach") == "null"
  })
}

test "only a researcher may ask, and only about programs in the catalog" {
  with_evening(() => {
    expect ask_audience(["film", "flim"], february(1), february(2)).text_at("field")
      == "programs[1]"
    expect ask_audience([], february(1), february(2)).status() == 400
    expect ask_audience(["film"], february(1), february(2), min_seconds: 0).status() == 400
    for client in [admin(), playout(), producer("fjord")] {
      expect client.post("/audience", question_of(["film"], february(1))).status() == 403
    }
  })
}
