// The stored data. state_rules.stet has the rules that every change to it has to keep.
part state_rules, proofs/state

import error
import json { Json }
import time { Date }
import server/saved_state { Tx }
import server/store
import ./airings { AsRunLog }
import ./days
import ./names { Name, Title }
import ./panel { Home }
import ./population { Population }
import ./viewing { Report }

pub type Genres = List<Name>
  where it.size <= 10 and Set.of(it).size == it.size, "must be at most 10 different ids"

pub data Program { title: Title, producer: Name, genres: Genres = [] }

// What a key lets its holder do.
pub type Grant = playout | researcher | producer(ForProducer) | meter(ForMeter)
pub Grant is Json { tag = :member("role") }

pub data ForProducer { producer: Name }
pub data ForMeter { home: Name, meter: Name }

pub data Key { label: Title, grant: Grant, token_hash: Text }
pub data KeyIndexes { token_hash: store.Index<Text>, home: store.Index<Text> }

pub KeyIndexes is store.Indexes<Text, Key> {
  fn add_keys(edit self, _id: Text, key: Key) {
    @token_hash.add_unique(key.token_hash)
    if key.grant is :meter(own) { @home.add(own.home) }
  }
}

pub data LogIndexes { program: store.Index<Text> }

pub LogIndexes is store.Indexes<(Text, Date), AsRunLog> {
  fn add_keys(edit self, _id: (Text, Date), log: AsRunLog) {
    claim every program: Text {
      @program.has(program)
        == ((old @program).has(program) or log.airings.any(it => it.program == program))
    }

    for airing in log.airings { @program.add(airing.program) }
  }
}

pub data ErasureIndexes { due: store.Due }

pub ErasureIndexes is store.Indexes<Text, Moment> {
  fn add_keys(edit self, _home: Text, due: Moment) { @due.add(due) }
}

pub type State {
  pub keys: store.Table<Text, Key, store.InMemory, KeyIndexes> = store.Table(),
  pub programs: store.Table<Text, Program> = store.Table(),
  pub homes: store.Table<Text, Home> = store.Table(),

  // By the first day that each applies to.
  pub populations: store.Table<Date, Population> = store.Table(),

  // By channel and day.
  pub logs: store.Table<(Text, Date), AsRunLog, store.InMemory, LogIndexes> = store.Table(),

  // By home, meter and day. This is the one table that outgrows memory.
  pub reports: store.Table<(Text, Text, Date), Report, store.OnDisk> = store.Table(),

  // Homes that have withdrawn and may still have reports, with when to erase the next batch.
  pub erasures: store.Table<Text, Moment, store.InMemory, ErasureIndexes> = store.Table(),
}

pub State is store.Tables

pub fn State.population_on(self, day: Date) -> Population? {
  claim (result is none) == every from: Date { from > day or @populations.row(from) is none }
  claim if result is some(totals) { @is_population_on(day, totals) }

  first_days = @populations.all().keys()
  prove every from: Date { first_days.has(from) == (@populations.row(from) is not none) }
  @populations.get(try first_days.filter(from => from <= day).max())
}

// Each set of totals applies from its day until the next set's.
pub spec fn State.is_population_on(self, day: Date, totals: Population) -> Bool {
  any from: Date {
    from <= day and @populations.row(from) == totals and every later: Date {
      if from < later <= day { @populations.row(later) is none }
    }
  }
}

// Whether a home may be put in this region. Any will do while there's no population to check it by.
pub fn State.accepts_region(self, region: Str) -> Bool {
  claim result
    == (@populations.entries().is_empty() or any (_, totals) in @populations.entries() {
      any it in totals.regions { it.id == region }
    })

  stored = @populations.all().to_list()
  stored.is_empty() or stored.any(((_, totals)) => totals.find_region(region) is not none)
}

// Each channel and day whose log has the program.
pub fn State.logs_with(self, program: Text) -> List<(Text, Date)> {
  claim every key: (Text, Date) {
    result.has(key)
      == (@logs.row(key) is some(log) and log.airings.any(it => it.program == program))
  }

  @logs.all_with_key(it => it.program, program).keys()
}

pub fn State.reports_of(
  self,
  home: Str,
  meter: Str,
  period: days.Period,
) -> store.Iter<(Text, Text, Date), Report, store.OnDisk> {
  @reports.all()
    .under((home, meter))
    .from((home, meter, period.from))
    .through((home, meter, period.to))
}

pub const database = saved_state.Database<State>.new()
