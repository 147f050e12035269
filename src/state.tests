// These break the rules that no route ever does, since nothing else would notice if one were lost.
import ./panel { Meter, Tenure }

fn february(day: Int) -> Date { Date.of(2027, 2, day) else panic("that's a day in February") }

// Whether the rules let this key's holder save a report. Homes h1 and h2 consented on the 10th, and
// each has a meter whose key has the home's id.
fn may_report(key_id: Str, home: Str, meter: Str, day: Int) -> Bool {
  var before = State {}
  for id in ["h1", "h2", "unenrolled"] {
    grant = Grant.meter(ForMeter { home: id, meter: "tv" })
    before.keys.put(id, Key { label: id, grant, token_hash: id })
    if id == "unenrolled" { continue }
    tv = Meter { id: "tv", tenure: Tenure { from: february(10), to: none } }
    before.homes.put(id, Home {
      region: "north",
      consented_on: february(10),
      panelists: [],
      meters: [tv],
    })
  }

  var after = copy before, tx = saved_state.fake_tx(key_id, Moment.epoch())
  after.reports.put((home, meter, february(day)), Report { intervals: [] })
  saved_state.run_rules(before, after, edit tx)
  tx.broken_rule is none
}

test "only a meter itself can save its report" {
  expect may_report("h1", "h1", "tv", 10)
  expect not may_report("h2", "h1", "tv", 10)
  expect not may_report("h1", "h1", "tablet", 10)
  expect not may_report("", "h1", "tv", 10)
}

test "viewing is only saved with consent" {
  expect not may_report("h1", "h1", "tv", 9)
  expect not may_report("unenrolled", "unenrolled", "tv", 10)
}
