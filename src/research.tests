import server/scenarios { Reply }
import ./scenes { admin, airing, february, log_of, playout, producer, researcher, with_evening }

with scenarios

fn ask(programs: Str, more: Str = "", from: Str = "01", to: Str = "02") -> Reply {
  researcher().post(
    "/audience",
    "\{\"programs\":{programs},\"from\":\"2027-02-{from}\",\"to\":\"2027-02-{to}\"{more}}",
  )
}

// The northern Anns see the film live, and their Bos see the repeat. The southern Anns see half of
// it live, and all of it on demand.
test "live, repeat and catch-up viewing add up, and each panelist is reached once" {
  with_evening(() => {
    expect ask(`["film"]`).json_at("total")
      == `{"program_seconds":3600,"population":10000,"reach":7200,`
        + `"average_audience":7200,"average_by_mode":{"live":3900,"repeat":1200,"catch_up":2100}}`
    expect ask(`["film","film"]`).body == ask(`["film"]`).body
  })
}

test "adding a program adds only those whom the others didn't reach" {
  with_evening(() => {
    expect ask(`["news"]`).int_at("total.reach") == 4_600
    both = ask(`["film","news"]`)
    expect both.int_at("total.reach") == 10_000

    // The averages are (1200 * 3600 + 2800 * 300) / 4500 and (1800 * 4500 + 1200 * 3600) / 4500.
    expect both.json_at("age_groups.1")
      == `{"group":"45+","population":4000,"reach":4000,"average_audience":1147}`
    expect both.json_at("regions.0")
      == `{"group":"north","population":3000,"reach":3000,"average_audience":2760}`
    expect ask(`["film","news","unaired"]`).body == both.body
  })
}

test "the period says which viewing counts, and a researcher says how much is enough" {
  with_evening(() => {
    expect ask(`["film"]`, to: "01").json_at("total.average_by_mode")
      == `{"live":3900,"repeat":0,"catch_up":0}`
    expect ask(`["film"]`, from: "02").int_at("total.reach") == 5_400
    expect ask(`["news"]`, `,"min_seconds":300`).int_at("total.reach") == 4_600
    expect ask(`["news"]`, `,"min_seconds":301`).int_at("total.reach") == 1_800
  })
}

test "a group with too few viewers is withheld, and can't be had from the total" {
  with_evening(() => {
    reply = ask(`["film"]`, to: "01")
    expect reply.int_at("total.reach") == 6_000
    expect reply.json_at("age_groups")
      == `[{"group":"3-44","population":6000,"reach":null,"average_audience":null},`
        + `{"group":"45+","population":4000,"reach":null,"average_audience":null}]`
    expect reply.int_at("regions.0.reach") == 1_800

    expect ask(`["unaired"]`).json_at("total")
      == `{"program_seconds":0,"population":10000,"reach":null,`
        + `"average_audience":null,"average_by_mode":{"live":null,"repeat":null,"catch_up":null}}`
  })
}

test "a corrected log changes what earlier reports are credited to" {
  with_evening(() => {
    log = log_of([airing("unaired", february(1), "19:00:00", "19:15:00")])
    expect playout().put("/channels/tv1/logs/2027-02-01", log).status() == 204
    expect ask(`["unaired"]`).int_at("total.reach") == 4_600
    expect ask(`["news"]`).json_at("total.reach") == "null"
  })
}

test "only a researcher may ask, and only about programs in the catalog" {
  with_evening(() => {
    expect ask(`["film","flim"]`).text_at("field") == "programs[1]"
    expect ask(`[]`).status() == 400 and ask(`["film"]`, `,"min_seconds":0`).status() == 400
    for client in [admin(), playout(), producer("fjord")] {
      body = `{"programs":["film"],"from":"2027-02-01","to":"2027-02-01"}`
      expect client.post("/audience", body).status() == 403
    }
  })
}
