// Tests the whole calculation on random panels, against a slow model that goes second by second and
// calls none of the program's functions.
import random { Rng }
import time { Date }
import ./airings { Airing, AsRunLog }
import ./figures { is_partly_shown }
import ./panel { Home, Meter, Panelist, Tenure }
import ./population { AgeGroup, Region }
import ./results
import ./viewing { FromChannel, Interval, OnDemand, Report, Source }
import ./withholding { Threshold }

const catalog: List<Text> = ["a", "b", "c", "d"]
const channels: List<Text> = ["tv1", "tv2"]
const region_ids: List<Text> = ["north", "south", "west"]

// It takes three groups for one to be shown beside those that are withheld.
const from_ages = [3, 30, 45]
const by_age = [450_000, 150_000, 400_000]
const by_region = [300_000, 500_000, 200_000]

// One for each age group, and then one who's too young for any.
const birth_years = [1950, 1930, 1900, 1969]
const day_length = 86_400

// A world lasts for days 0 to 2 of 1970.
fn date(day: Int) -> Date { Date { year: 1970, month: 1, day: day + 1 } }

// Everything happens within a few minutes of midnight, so that things overlap and cross days.
fn random_world(edit rng: Rng) -> State {
  var state = State {}
  state.populations.put(date(0), Population {
    age_groups: List.filled_by(3, i => AgeGroup { from_age: from_ages[i], people: by_age[i] }),
    regions: List.filled_by(3, i => Region { id: region_ids[i], people: by_region[i] }),
  })

  for channel in channels {
    var logs = List.filled(3, List<Airing>())
    for midnight in [day_length, 2 * day_length] {
      var start = midnight - 150
      while start < midnight + 150 {
        end = start + 1 + rng.below(90)
        showing = if rng.below(3) == 0 { airings.Showing.repeat } else { :first }
        logs[start / day_length].push(Airing {
          program: catalog[rng.below(4)],
          showing,
          start,
          end,
          position: 30 * rng.below(5),
        })

        start = end + 10 * rng.below(2)
      }
    }

    for day, log in logs {
      state.logs.put((channel, date(day)), AsRunLog { airings: log })
    }
  }

  for number in 0..15 { add_random_home(edit state, edit rng, number) }
  state
}

// The first three homes always report, so that every cell has someone. The others' tablets may
// retire.
fn add_random_home(edit state: State, edit rng: Rng, number: Int) {
  is_reliable = number < 3
  always = Tenure { from: date(0), to: none }
  var panelists = List<Panelist>()
  for i, year in birth_years {
    tenure = if is_reliable or rng.below(4) > 0 {
      always
    } else {
      Tenure { from: date(1), to: date(1 + rng.below(2)) }
    }

    panelists.push(Panelist { id: "p{i}", born: Date { year, month: 6, day: 1 }, tenure })
  }

  meters = [
    Meter { id: "tv", tenure: always },
    Meter { id: "tablet", tenure: Tenure { ..always, to: date(rng.below(3)) } },
  ]
  state.homes.put("h{number}", Home {
    region: region_ids[number % 3],
    consented_on: date(0),
    panelists,
    meters,
  })

  for meter in meters {
    for day in 0..3 {
      if not is_reliable and rng.below(10) == 0 { continue }
      intervals = List.filled_by(rng.below(7), _ => random_interval(edit rng, day))
      state.reports.put(("h{number}", meter.id, date(day)), Report(intervals))
    }
  }
}

fn random_interval(edit rng: Rng, day: Int) -> Interval {
  seconds = rng.below(100)
  start = day * day_length
    + if rng.below(2) == 0 { rng.below(100) } else { day_length - seconds - rng.below(100) }
  delay_seconds = [0, 0, 60, 61, 130, day_length][rng.below(6)]
  source: Source = if rng.below(4) == 0 {
    :on_demand(OnDemand { program: catalog[rng.below(4)], position: rng.below(200) })
  } else {
    :channel(FromChannel { channel: channels[rng.below(2)], delay_seconds })
  }

  Interval { panelist: "p{rng.below(4)}", start, end: start + seconds, source }
}

// `seen` has each program and second of it, with its best mode: 0 is live, 1 repeat and 2 catch-up.
data Person { age_group: Int, region: Int, weight: F64 = 1.0, seen: Map<(Text, Int), Int> }
data Model { people: List<Person>, aired: Set<(Text, Int)> }

fn is_during(tenure: Tenure, day: Int) -> Bool {
  tenure.from <= date(day) and date(day) <= (tenure.to else date(9))
}

fn model_of(state: State, programs: [Text], first: Int, last: Int) -> Model {
  var on_air = Map<(Text, Int), (Text, Int, Int)>(), aired = Set<(Text, Int)>()
  for ((channel, day), log) in state.logs.all().to_list() {
    for airing in log.airings {
      if day > date(last) or not programs.has(airing.program) { continue }
      for time in airing.start..airing.end {
        second = airing.position + time - airing.start
        on_air[(channel, time)] =
          (airing.program, second, if airing.showing is :first { 0 } else { 1 })
        aired.add((airing.program, second))
      }
    }
  }

  var people = List<Person>()
  for (id, home) in state.homes.all().to_list() {
    var intervals = List<Interval>(), is_complete = true
    for meter in home.meters {
      for day in first..=last {
        if not is_during(meter.tenure, day) { continue }
        if state.reports.get((id, meter.id, date(day))) is some(report) {
          intervals.extend(report.viewing())
        } else {
          is_complete = false
        }
      }
    }

    for panelist in home.panelists {
      if not is_complete or panelist.born.year == 1969 { continue }
      if not is_during(panelist.tenure, first) or not is_during(panelist.tenure, last) { continue }
      var seen = Map<(Text, Int), Int>()
      for interval in intervals.filter(it => it.panelist == panelist.id) {
        for time in interval.start..interval.end {
          (program, second, mode) = match interval.source {
            :on_demand(player) => (Text(player.program), player.position + time - interval.start, 2)
            :channel(tuned) => {
              shown = on_air.get((tuned.channel, time - tuned.delay_seconds)) else continue
              (shown.0, shown.1, if tuned.delay_seconds > 60 { 2 } else { shown.2 })
            }
          }

          if aired.has((program, second)) {
            seen[(program, second)] = min(mode, seen.get((program, second)) else 2)
          }
        }
      }

      people.push(Person {
        age_group: birth_years.find(panelist.born.year) else panic("that's one of the years"),
        region: region_ids.find(home.region) else panic("that's one of the regions"),
        seen,
      })
    }
  }

  for _ in 0..100 {
    for i in 0..3 {
      scale(edit people, by_age[i], person => person.age_group == i)
    }

    for i in 0..3 {
      scale(edit people, by_region[i], person => person.region == i)
    }
  }

  Model { people, aired }
}

fn scale(edit people: List<Person>, total: Int, is_in: fn(Person) -> Bool) {
  weight = people.sum(person => if is_in(person) { person.weight } else { 0.0 })
  for edit person in people {
    if is_in(person) { person.weight *= F64(total) / weight }
  }
}

fn Model.reached(self, person: Person, min_seconds: Int) -> F64 {
  is_reached = catalog.any(program => {
    seconds = person.seen.count((key, _) => key.0 == program)
    missed = @aired.count(key => key.0 == program) - seconds
    seconds > 0 and (seconds >= min_seconds or missed <= 2)
  })

  if is_reached { 1.0 } else { 0.0 }
}

fn Model.share_seen(self, person: Person, modes: [Int]) -> F64 {
  F64(person.seen.count((_, mode) => modes.has(mode))) / F64(max(@aired.size, 1))
}

// A figure that's shown is the model's, rounded, and rests on enough panelists. Returns how many
// it rests on.
fn Model.check(self, figure: Int?, least: Threshold, share: fn(Person) -> F64) -> Int {
  panelists = @people.count(person => share(person) > 0.0)
  if figure is some(people) {
    expect (F64(people) - @people.sum(person => person.weight * share(person))).abs() < 0.501
    expect panelists >= least.panelists or people == 0
  }

  panelists
}

// Either every part is shown, or those that are withheld have to be, along with the smallest other.
fn check_parts(figures: [Int?], panelists: [Int], least: Threshold) {
  hidden = List.filled_by(figures.size, i => i).filter(i => figures[i] is none)
  expect hidden.is_empty() == panelists.all(count => count >= least.panelists)
  if not hidden.is_empty() {
    smallest = panelists.filter(count => count >= least.panelists).sorted().first_items(1)
    expect hidden.map(i => panelists[i]).filter(count => count >= least.panelists) == smallest
    expect hidden.size == panelists.count(count => count < least.panelists) + smallest.size
  }
}

fn breakdown_of(
  state: State,
  programs: [Text],
  first: Int,
  last: Int,
  min_seconds: Int,
  least: Threshold,
) -> results.Breakdown {
  period = Period { from: date(first), to: date(last) }
  results.break_down(
    measure(state, Query { programs: Set.of(programs), period, min_seconds }),
    least,
  )
}

// Compares the answer to a random question about a random world with the model's, and returns it.
fn checked_answer(seed: u32) -> results.Breakdown {
  var rng = random.new(seed)
  state = random_world(edit rng)
  programs = catalog.filter(_ => rng.below(3) > 0)
  (first, min_seconds) = (rng.below(3), 1 + rng.below(60))
  (last, least) = (first + rng.below(3 - first), Threshold { panelists: 2 + rng.below(3) })
  actual = breakdown_of(state, programs, first, last, min_seconds, least)
  model = model_of(state, programs, first, last)

  total = actual.total
  expect total.program_seconds == model.aired.size
  reached = model.check(total.reach, least, it => model.reached(it, min_seconds))
  expect (total.reach is none) == (reached < least.panelists)
  viewers = model.check(total.average_audience, least, it => model.share_seen(it, [0, 1, 2]))
  expect (total.average_audience is none) == (viewers < least.panelists)

  modes = [total.average_by_mode.live, total.average_by_mode.repeat, total.average_by_mode.catch_up]
  counts =
    List.filled_by(3, mode => model.check(modes[mode], least, it => model.share_seen(it, [mode])))
  used = List.filled_by(3, mode => mode).filter(mode => counts[mode] > 0)
  check_parts(used.map(mode => modes[mode]), used.map(mode => counts[mode]), least)
  for mode, figure in modes {
    if counts[mode] == 0 { expect figure == total.average_audience.map(_ => 0) }
  }

  for (groups, is_by_age) in [(actual.age_groups, true), (actual.regions, false)] {
    var reach_counts = List<Int>(), average_counts = List<Int>()
    for i, group in groups {
      part = Model {
        ..model,
        people: model.people.filter(it => (if is_by_age { it.age_group } else { it.region }) == i),
      }

      reach_counts.push(part.check(group.reach, least, it => model.reached(it, min_seconds)))
      average_counts.push(part.check(group.average_audience, least, it => model.share_seen(it, [
        0, 1, 2,
      ])))
    }

    check_parts(groups.map(group => group.reach), reach_counts, least)
    check_parts(groups.map(group => group.average_audience), average_counts, least)
  }

  actual
}

test "every figure matches the model" (seed: u32) {
  set_time_limit(120s)
  _ = checked_answer(seed)
}

test "the model also meets each kind of figure shown beside one that's withheld" {
  set_time_limit(120s)
  answers = List.filled_by(24, seed => checked_answer(u32(seed)))
  for lists in [answers.map(it => it.age_groups), answers.map(it => it.regions)] {
    expect lists.any(groups => is_partly_shown(groups.map(group => group.reach)))
    expect lists.any(groups => is_partly_shown(groups.map(group => group.average_audience)))
  }

  modes = answers.map(answer => answer.total.average_by_mode)
  expect modes.any(it => is_partly_shown([it.live, it.repeat, it.catch_up]))
}

test "adding a program never lowers any reach, or takes it past the population" (seed: u32) {
  set_time_limit(120s)
  var rng = random.new(seed), programs = copy catalog
  state = random_world(edit rng)
  rng.shuffle(edit programs)
  (last, min_seconds) = (rng.below(3), 1 + rng.below(100))
  var highest = [0; 7]
  for count in 1..=programs.size {
    actual =
      breakdown_of(state, programs[..count], 0, last, min_seconds, Threshold { panelists: 2 })
    if highest[0] > 0 { expect actual.total.reach is not none }
    groups = (actual.age_groups + actual.regions).map(group => (group.reach, group.population))
    for i, (figure, people) in [(actual.total.reach, actual.total.population)] + groups {
      reach = figure else continue
      expect highest[i] <= reach <= people
      highest[i] = reach
    }
  }
}
