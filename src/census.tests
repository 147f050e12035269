import server/scenarios
import ./panels { totals }
import ./scenes { admin, researcher, send_population, with_server }

with scenarios

test "totals apply from their day until the next ones" {
  with_server(() => {
    later = totals.replace("south", "coast")
    send_population("2027-01-01", totals)
    send_population("2027-02-01", later)
    expect admin().get("/populations/2026-12-31").status() == 404
    expect admin().get("/populations/2027-01-31").body == totals
    expect admin().get("/populations/2027-02-01").body == later

    expect admin().delete("/populations/2027-02-01").status() == 204
    expect admin().delete("/populations/2027-02-01").status() == 404
    expect admin().get("/populations/2027-02-01").body == totals
    expect researcher().put("/populations/2027-01-01", later).status() == 403
  })
}

test "totals that no panel could be weighted to are refused" {
  with_server(() => {
    for (bad, field) in [
      (totals.replace(`"from_age":45`, `"from_age":3`), "age_groups[1]"),
      (totals.replace("south", "north"), "regions[0]"),
      (totals.replace("7000", "7001"), "regions"),
      (totals.replace("7000", "0"), "regions[1].people"),
    ] {
      reply = admin().put("/populations/2027-01-01", bad)
      expect reply.status() == 400 and reply.text_at("field") == field
    }
  })
}
