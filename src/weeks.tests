// Tests weekly reach on random panels, against a plain model. The model takes each week as
// `POST /audience` measures it, which measuring.tests checks, and does all the rest by itself.
import random { Rng }
import ./airings { Airing, AsRunLog }
import ./days
import ./figures { is_partly_shown }
import ./panel { Home, Meter, Panelist, Tenure }
import ./population { AgeGroup, Population, Region }
import ./results
import ./sampling
import ./state { Program }
import ./viewing { FromChannel, Interval, OnDemand, Report, Source }
import ./weekly_results { ShownMean, WeeklyReach }
import ./withholding { Threshold }

const catalog: List<Text> = ["a", "b", "c"]
const region_ids: List<Text> = ["north", "south", "west"]
const week_count = 4

// A world lasts for the first four weeks of 1970.
fn date(day: Int) -> Date { Date { year: 1970, month: 1, day: day + 1 } }

fn random_population(edit rng: Rng) -> Population {
  sizes = List.filled_by(3, _ => 1_000 + rng.below(9_000))
  var regions = List.filled_by(3, i => Region { id: region_ids[i], people: sizes[(i + 1) % 3] })
  rng.shuffle(edit regions)
  age_groups = List.filled_by(3, i => AgeGroup { from_age: [3, 30, 45][i], people: sizes[i] })
  Population { age_groups, regions }
}

// The population changes once, and in some worlds no meter reports on one of the days.
fn random_world(edit rng: Rng) -> State {
  var state = State {}
  for day in [0, 1 + rng.below(27)] {
    state.populations.put(date(day), random_population(edit rng))
  }

  // Each program has a channel of its own, and gets longer as more of it airs.
  for id in catalog {
    for day in [rng.below(3), 3 + rng.below(25), 3 + rng.below(25)] {
      start = days.start_of(date(day))
      airing = Airing {
        program: id,
        showing: :first,
        start,
        end: start + 40,
        position: rng.below(60),
      }

      state.logs.put((id, date(day)), AsRunLog { airings: [airing] })
    }
  }

  (outage, appetite) = (rng.below(50), 1 + rng.below(20))
  for number in 0..9 {
    add_random_home(edit state, edit rng, number, outage, appetite)
  }

  state
}

// The first three homes only miss the outage. One of each home's four turns 30 during the weeks.
fn add_random_home(edit state: State, edit rng: Rng, number: Int, outage: Int, appetite: Int) {
  tenure = Tenure { from: date(0), to: none }
  births = [1950, 1935, 1900].map(year => Date { ..date(0), year })
    + [Date { ..date(rng.below(28)), year: 1940 }]
  state.homes.put("h{number}", Home {
    region: region_ids[number % 3],
    consented_on: date(0),
    panelists: List.filled_by(4, i => Panelist { id: "p{i}", born: births[i], tenure }),
    meters: [Meter { id: "tv", tenure }],
  })

  for day in 0..7 * week_count {
    if day == outage or (number >= 3 and rng.below(20) == 0) { continue }
    var intervals = List<Interval>()
    if rng.below(40) < appetite {
      (start, program) = (days.start_of(date(day)), catalog[rng.below(3)])
      source: Source = if rng.below(2) == 0 {
        :on_demand(OnDemand { program, position: 0 })
      } else {
        :channel(FromChannel {
          channel: program,
          delay_seconds: 86_400 * max(day - rng.below(3), 0),
        })
      }

      intervals.push(Interval {
        panelist: "p{rng.below(4)}",
        start,
        end: start + rng.below(100),
        source,
      })
    }

    state.reports.put(("h{number}", "tv", date(day)), Report(intervals))
  }
}

fn answer(state: State, programs: [Text], min_seconds: Int, least: Threshold) -> WeeklyReach {
  periods = days.read_weeks(date(0), week_count)
  query = WeeklyQuery { programs: Set.of(programs), periods, min_seconds }
  weekly_results.summarize(measure(state, query), least)
}

// The total, a week, an age group or a region, added up over its weeks.
data Part { people: F64 = 0.0, reach: F64 = 0.0, reached: Set<Text> = Set() }

// Which of some parts are withheld: those with too few, and then the first smallest of the others.
fn withheld_of(parts: [Part], least: Threshold) -> List<Bool> {
  counts = parts.map(part => part.reached.size)
  var withheld = counts.map(count => count < least.panelists)
  if withheld.has(true) and counts.filter(count => count >= least.panelists).min() is some(fewest) {
    withheld[counts.find(fewest) else panic("that's one of them")] = true
  }

  withheld
}

fn check_means(figures: [ShownMean], parts: [Part], weeks: Int, least: Threshold) {
  expect figures.map(it => it.reach is none) == withheld_of(parts, least)
  for i, ShownMean { population: people, reach, percent } in figures {
    expect F64(people) == (parts[i].people / F64(weeks)).round()
    expect (percent is none) == (reach is none)
    if reach is some(shown) and percent is some(share) {
      expect (F64(shown) - parts[i].reach / F64(weeks)).abs() < 0.500_001
      expect (F64(share.units) - 1_000.0 * parts[i].reach / parts[i].people).abs() < 0.500_001
    }
  }
}

// Compares the answer to a random question about a random world with the model's, and returns it.
fn checked_answer(seed: u32) -> WeeklyReach {
  var rng = random.new(seed)
  state = random_world(edit rng)
  programs = catalog.filter(_ => rng.below(3) > 0)
  (min_seconds, least) = (1 + rng.below(60), Threshold { panelists: 2 + rng.below(5) })
  actual = answer(state, programs, min_seconds, least)
  expect actual.weeks.map(week => week.from) == [0, 7, 14, 21].map(day => date(day))

  var parts = Map<Text, Part>(), measured_weeks = List<Text>(), regions = List<Text>()
  for i, week in actual.weeks {
    period = Period { from: date(7 * i), to: date(7 * i + 6) }
    query = Query { programs: Set.of(programs), period, min_seconds }
    measured = measuring.measure(state, query) catch refusal {
      expect week.error == Text(refusal.client_code())
        and week.reach is none
        and week.panelists is none
      continue
    }

    alone = results.break_down(measured, least)
    members = sampling.draw(state, period).members
    expect week.error is none and week.panelists == members.size
    expect week.reach is none or week.reach == alone.total.reach
    measured_weeks.push("week {i}")
    if regions.is_empty() { regions = alone.regions.map(it => it.group) }

    parts["week {i}"] = Part {}
    parts.get_or_insert("total", Part {}).people += F64(alone.total.population)
    for it in alone.age_groups + alone.regions {
      parts.get_or_insert(it.group, Part {}).people += F64(it.population)
    }

    for at, member in members {
      if not measured.viewers[at].is_reached { continue }
      cell = member.weighted.cell
      groups = [alone.age_groups[cell.age_group].group, alone.regions[cell.region].group]
      for name in groups[..] + ["total", "week {i}"] {
        edit part = parts.get_or_insert(name, Part {})
        part.reach += F64(member.weighted.weight) / 1e6
        part.reached.add("{member.home} {member.id}")
      }
    }
  }

  (total, count) = (actual.total, measured_weeks.size)
  expect total.weeks == count
  expect actual.weeks.filter(week => week.error is none).map(week => week.reach is none)
    == withheld_of(named(parts, measured_weeks), least)
  check_means([total.mean.value], named(parts, ["total"]), count, least)
  expect actual.age_groups.map(it => it.group).join(" ") == "3-29 30-44 45+"
  expect actual.regions.map(it => it.group) == regions
  for groups in [actual.age_groups, actual.regions] {
    figures = groups.map(it => it.mean.value)
    check_means(figures, named(parts, groups.map(it => it.group)), count, least)
  }

  actual
}

fn named(parts: Map<Text, Part>, names: [Text]) -> List<Part> {
  names.map(name => parts.get(name) else panic("the model has that part"))
}

test "every weekly figure matches the model" (seed: u32) {
  set_time_limit(120s)
  _ = checked_answer(seed)
}

test "the model also meets refused weeks, and each list with only some of it withheld" {
  set_time_limit(120s)
  answers = List.filled_by(60, seed => checked_answer(u32(seed)))
  expect answers.any(it => it.weeks[0].error is not none)
    and answers.any(it => it.total.mean.value.reach is none)
  expect answers.any(
    it => it.total.weeks == 4 and is_partly_shown(it.weeks.map(week => week.reach))
  )
  expect answers.any(it => is_partly_shown(it.age_groups.map(group => group.mean.value.reach)))
  expect answers.any(it => is_partly_shown(it.regions.map(group => group.mean.value.reach)))
}

test "covering more programs never lowers a reach that both answers show" (seed: u32) {
  set_time_limit(120s)
  var rng = random.new(seed), highest = [0; 11]
  state = random_world(edit rng)
  min_seconds = 1 + rng.below(100)
  for count in 1..=catalog.size {
    actual = answer(state, catalog[..count], min_seconds, Threshold { panelists: 2 })
    groups = (actual.age_groups + actual.regions).map(group => group.mean.value.reach)
    for i, figure in actual.weeks.map(week => week.reach)
        + groups
        + [actual.total.mean.value.reach] {
      reach = figure else continue
      expect highest[i] <= reach
      highest[i] = reach
    }
  }
}
