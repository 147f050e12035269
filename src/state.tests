// These break the rules that routes seldom or never do, so that a lost rule is noticed.
import ./panel { Meter, Panelist, Tenure }
import ./population { AgeGroup, Region }

fn february(day: Int) -> Date { Date.of(2027, 2, day) else panic("that's a day in February") }

// Whether the rules let this key's holder save a report. Homes h1 and h2 consented on the 10th, and
// each has a meter whose key has the home's id.
fn may_report(key_id: Str, home: Str, meter: Str, day: Int) -> Bool {
  var before = State {}
  for id in ["h1", "h2", "unenrolled"] {
    grant = Grant.meter(ForMeter { home: id, meter: "tv" })
    before.keys.put(id, Key { label: id, grant, token_hash: id })
    if id == "unenrolled" { continue }
    tv = Meter { id: "tv", tenure: Tenure { from: february(10), to: none } }
    before.homes.put(id, Home {
      region: "north",
      consented_on: february(10),
      panelists: [],
      meters: [tv],
    })
  }

  var after = copy before, tx = saved_state.fake_tx(key_id, Moment.epoch())
  after.reports.put((home, meter, february(day)), Report([]))
  saved_state.run_rules(before, after, edit tx)
  tx.broken_rule is none
}

test "only a meter itself can save its report" {
  expect may_report("h1", "h1", "tv", 10)
  expect not may_report("h2", "h1", "tv", 10)
  expect not may_report("h1", "h1", "tablet", 10)
  expect not may_report("", "h1", "tv", 10)
}

test "viewing is only saved with consent" {
  expect not may_report("h1", "h1", "tv", 9)
  expect not may_report("unenrolled", "unenrolled", "tv", 10)
}

// Whether the rules allow the edit `then`. It starts from one home, h1, with a key, and `first`.
fn may_edit(first: fn(edit State), then: fn(edit State)) -> Bool {
  var before = State {}
  before.homes.put("h1", empty_home())
  grant = Grant.meter(ForMeter { home: "h1", meter: "tv" })
  before.keys.put("k", Key { label: "k", grant, token_hash: "k" })
  first(edit before)
  var after = copy before, tx = saved_state.fake_tx("admin:ada", Moment.epoch())
  then(edit after)
  saved_state.run_rules(before, after, edit tx)
  tx.broken_rule is none
}

fn empty_home() -> Home {
  Home { region: "north", consented_on: february(1), panelists: [], meters: [] }
}

test "a home can't be removed without its keys and its viewing" {
  for revokes in [false, true] {
    for erases in [false, true] {
      is_allowed = may_edit(
        _ => {},
        state => {
          state.homes.remove("h1")
          if revokes { state.keys.remove("k") }
          if erases { state.erasures.put("h1", Moment.epoch()) }
        },
      )

      expect is_allowed == (revokes and erases)
    }
  }
}

test "an id isn't used again until its viewing is erased" {
  expect may_edit(_ => {}, state => state.homes.put("h2", empty_home()))
  expect not may_edit(
    state => state.erasures.put("h2", Moment.epoch()),
    state => state.homes.put("h2", empty_home()),
  )
}

test "a home can't list a panelist twice" {
  for (ids, is_allowed) in [(["ann", "bo", "cy"], true), (["ann", "bo", "ann"], false)] {
    tenure = Tenure { from: february(1), to: none }
    panelists = ids.map(id => Panelist { id, born: february(1), tenure })
    expect may_edit(_ => {}, state => state.homes.put("h1", Home { ..empty_home(), panelists }))
      == is_allowed
  }
}

fn add_population(edit state: State, region: Name) {
  state.populations.put(february(1), Population {
    age_groups: [AgeGroup { from_age: 3, people: 1 }],
    regions: [Region { id: region, people: 1 }],
  })
}

test "a home can stay in a region that no population has, but can't be put there" {
  for (id, region, is_allowed) in [
    ("h1", "north", true),
    ("h1", "south", true),
    ("h1", "sout", false),
    ("h2", "north", false),
    ("h2", "south", true),
  ] {
    tv = Meter { id: "tv", tenure: Tenure { from: february(1), to: none } }
    home = Home { ..empty_home(), region, meters: [tv] }
    expect may_edit(
      state => add_population(edit state, "south"),
      state => state.homes.put(id, home),
    ) == is_allowed
  }
}
