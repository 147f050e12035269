// The stored data, and the rules that every change to it has to keep.
import error
import json { Json }
import time { Date }
import server/saved_state { Tx }
import server/store
import ./airings { AsRunLog }
import ./days
import ./names { Name, Title }
import ./panel { Home }
import ./population { Population }
import ./viewing { Report }

pub type Genres = List<Name>
  where it.size <= 10 and Set.of(it).size == it.size, "must be at most 10 different ids"

pub data Program { title: Title, producer: Name, genres: Genres = [] }

// What a key lets its holder do.
pub type Grant = playout | researcher | producer(ForProducer) | meter(ForMeter)
pub Grant is Json { tag = :member("role") }

pub data ForProducer { producer: Name }
pub data ForMeter { home: Name, meter: Name }

pub data Key { label: Title, grant: Grant, token_hash: Text }
pub data KeyIndexes { token_hash: store.Index<Text>, home: store.Index<Text> }

pub KeyIndexes is store.Indexes<Text, Key> {
  fn add_keys(edit self, _id: Text, key: Key) {
    @token_hash.add_unique(key.token_hash)
    if key.grant is :meter(own) { @home.add(own.home) }
  }
}

pub data LogIndexes { program: store.Index<Text> }

pub LogIndexes is store.Indexes<(Text, Date), AsRunLog> {
  fn add_keys(edit self, _id: (Text, Date), log: AsRunLog) {
    claim every program: Text {
      @program.has(program)
        == ((old @program).has(program) or log.airings.any(it => it.program == program))
    }

    for airing in log.airings { @program.add(airing.program) }
  }
}

pub data ErasureIndexes { due: store.Due }

pub ErasureIndexes is store.Indexes<Text, Moment> {
  fn add_keys(edit self, _home: Text, due: Moment) { @due.add(due) }
}

pub type State {
  pub keys: store.Table<Text, Key, store.InMemory, KeyIndexes> = store.Table(),
  pub programs: store.Table<Text, Program> = store.Table(),
  pub homes: store.Table<Text, Home> = store.Table(),

  // By the first day that each applies to.
  pub populations: store.Table<Date, Population> = store.Table(),

  // By channel and day.
  pub logs: store.Table<(Text, Date), AsRunLog, store.InMemory, LogIndexes> = store.Table(),

  // By home, meter and day. This is the one table that outgrows memory.
  pub reports: store.Table<(Text, Text, Date), Report, store.OnDisk> = store.Table(),

  // Homes that have withdrawn and may still have reports, with when to erase the next batch.
  pub erasures: store.Table<Text, Moment, store.InMemory, ErasureIndexes> = store.Table(),
}

pub State is store.Tables

pub fn State.population_on(self, day: Date) -> Population? {
  claim (result is none) == every from: Date { from > day or @populations.row(from) is none }
  claim if result is some(totals) { @is_population_on(day, totals) }

  first_days = @populations.all().keys()
  prove every from: Date { first_days.has(from) == (@populations.row(from) is not none) }
  @populations.get(try first_days.filter(from => from <= day).max())
}

// Each set of totals applies from its day until the next set's.
pub spec fn State.is_population_on(self, day: Date, totals: Population) -> Bool {
  any from: Date {
    from <= day and @populations.row(from) == totals and every later: Date {
      if from < later <= day { @populations.row(later) is none }
    }
  }
}

// Whether a home may be put in this region. Any will do while there's no population to check it by.
pub fn State.accepts_region(self, region: Str) -> Bool {
  claim result
    == (@populations.entries().is_empty() or any (_, totals) in @populations.entries() {
      any it in totals.regions { it.id == region }
    })

  stored = @populations.all().to_list()
  stored.is_empty() or stored.any(((_, totals)) => totals.find_region(region) is not none)
}

// Each channel and day whose log has the program.
pub fn State.logs_with(self, program: Text) -> List<(Text, Date)> {
  claim every key: (Text, Date) {
    result.has(key)
      == (@logs.row(key) is some(log) and log.airings.any(it => it.program == program))
  }

  @logs.all_with_key(it => it.program, program).keys()
}

pub fn State.reports_of(
  self,
  home: Str,
  meter: Str,
  period: days.Period,
) -> store.Iter<(Text, Text, Date), Report, store.OnDisk> {
  @reports.all()
    .under((home, meter))
    .from((home, meter, period.from))
    .through((home, meter, period.to))
}

// No meter is in service before its home consented.
spec fn State.meters_follow_consent(self) -> Bool {
  every id: Text {
    if @homes.row(id) is some(home) {
      every meter in home.meters { home.consented_on <= meter.tenure.from }
    }
  }
}

pub proof fn new_state_follows_consent() { claim State {}.meters_follow_consent() }

pub const database = saved_state.Database<State>.new()

pub State is saved_state.Stored {
  fn rules(before: State, after: State, edit tx: Tx) {
    // A new table won't compile until it's listed here.
    State { keys, programs: _, homes, populations: _, logs, reports, erasures } = after

    no_overlap = logs.all_changes(before.logs, ((channel, day), _, log) => {
      not (day.plus_days(-1) is some(eve) and airings.runs_into(logs.get((channel, eve)), log))
        and not (day.plus_days(1) is some(next)
          and airings.runs_into(log, logs.get((channel, next))))
    })

    tx.guard_rule(
      "a channel airs one thing at a time",
      no_overlap,
      message: "an airing overlaps one in the log of the day before or after",
    )

    keeps_history = homes.all_changes(before.homes, (_, earlier, later) => {
      not (earlier is some(was) and later is some(home) and not home.continues(was))
    })

    tx.guard_rule(
      "a home keeps its history",
      keeps_history,
      message: "consented_on can't change, and panelists and meters can't be dropped: end their tenure",
    )

    counts_once = homes.all_changes(before.homes, (_, _, later) => {
      not (later is some(home) and not home.has_distinct_panelists())
    })

    kept_counts_once = tx.keeps_rule("each of a home's panelists has their own id", counts_once)
    proved require kept_counts_once

    in_known_region = homes.all_changes(before.homes, (_, earlier, later) => {
      not (later is some(home)
        and earlier?.region != home.region
        and not after.accepts_region(home.region))
    })

    kept_in_known_region =
      tx.keeps_rule("a home is only put in a population's region", in_known_region)
    proved require kept_in_known_region

    by_own_meter = reports.all_changes(before.reports, ((home, meter, _), _, report) => {
      report is none
        or (keys.get(tx.user_id)?.grant is some(:meter(own))
          and own.home == home
          and own.meter == meter)
    })

    tx.guard_rule("only a meter itself can save its report", by_own_meter)

    with_consent = reports.all_changes(before.reports, ((id, _, day), _, report) => {
      report is none or (homes.get(id) is some(home) and home.consented_on <= day)
    })

    tx.guard_rule("viewing is only saved with consent", with_consent)
    if not tx.skips_proof {
      proved require if before.meters_follow_consent() { after.meters_follow_consent() }
      proved require if before.meters_follow_consent() { with_consent }
    }

    leaves_nothing = homes.all_changes(before.homes, (id, _, home) => {
      home is not none or (erasures.has(id) and keys.count_by(it => it.home, id) == 0)
    })

    tx.guard_rule("a home's keys and viewing go with it", leaves_nothing)

    starts_clean =
      homes.all_changes(before.homes, (id, _, home) => home is none or not erasures.has(id))
    tx.guard_rule(
      "a new home doesn't inherit viewing",
      starts_clean,
      message: "a home with this id has withdrawn, and is still being erased",
    )
  }

  // A key may be revoked while a request that used it is still running.
  fn check_caller(self, user: saved_state.AppUser, _now: Moment) {
    hash = user.key_hash else return
    if @keys.find(it => it.token_hash, hash) is none { fail error.new(401, code: "key_revoked") }
  }
}
