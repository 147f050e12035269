// The rules that every change to the stored data has to keep. Each is a function below. All are
// tested on every change, and a change that breaks one saves nothing.
//
// `guard_rule` has a `message` if an honest request can break the rule. Routes then don't test it
// first, and the caller gets 409. Only a bug could break the other rules, and that gets 500. Some
// of those are also proved of every route, by a `proved require`, which only works in `rules`
// itself.
part of state

pub State is saved_state.Stored {
  fn rules(before: State, after: State, edit tx: Tx) {
    // A new table won't compile until it's listed here, so that its rules aren't forgotten.
    State { keys: _, programs: _, homes: _, populations: _, logs: _, reports: _, erasures: _ } =
      after

    // Playout can send a log that clashes with another day's.
    tx.guard_rule(
      "a channel airs one thing at a time",
      logs_stay_apart(before, after),
      message: "an airing overlaps one in the log of the day before or after",
    )

    // An admin sends a whole home each time, and can leave someone out.
    tx.guard_rule(
      "a home keeps its history",
      homes_keep_their_history(before, after),
      message: "consented_on can't change, and panelists and meters can't be dropped: end their tenure",
    )

    // The route refuses these two first, with a 400 that names the field, so they can be proved.
    kept_own_ids = tx.keeps_rule(
      "each of a home's panelists has their own id",
      panelists_have_own_ids(before, after),
    )
    proved require kept_own_ids

    kept_known_regions = tx.keeps_rule(
      "a home is only put in a population's region",
      new_regions_are_known(before, after),
    )
    proved require kept_known_regions

    // This isn't proved. The route learns the meter from its key at sign-in, outside the change, so
    // a proof doesn't know that it's the key of `tx.user_id`.
    tx.guard_rule(
      "only a meter itself can save its report",
      reports_are_by_own_meter(before, after, tx.user_id),
    )

    // The route only tests that the meter is in service. That's enough if `meters_follow_consent`,
    // which `keeps_rule` can't suppose. So it's proved that every change keeps that true, and that
    // the rule then holds. The `if` lets a test break the rule on purpose, which no route may do.
    with_consent = reports_have_consent(before, after)
    tx.guard_rule("viewing is only saved with consent", with_consent)
    if not tx.skips_proof {
      proved require if before.meters_follow_consent() { after.meters_follow_consent() }
      proved require if before.meters_follow_consent() { with_consent }
    }

    // This isn't proved either. A withdrawal removes the keys in a loop, and the prover can't see
    // without help that it leaves none.
    tx.guard_rule(
      "a home's keys and viewing go with it",
      removed_homes_leave_nothing(before, after),
    )

    // An admin can enroll a withdrawn home's id again before its viewing has been erased.
    tx.guard_rule(
      "a new home doesn't inherit viewing",
      homes_start_clean(before, after),
      message: "a home with this id has withdrawn, and is still being erased",
    )
  }

  // A key may be revoked while a request that used it is still running.
  fn check_caller(self, user: saved_state.AppUser, _now: Moment) {
    hash = user.key_hash else return
    if @keys.find(it => it.token_hash, hash) is none { fail error.new(401, code: "key_revoked") }
  }
}

// A log's own airings are kept apart by its type, so this compares it with the days on either side.
fn logs_stay_apart(before: State, after: State) -> Bool {
  after.logs.all_changes(before.logs, ((channel, day), _, log) => {
    if day.plus_days(-1) is some(eve) and airings.runs_into(after.logs.get((channel, eve)), log) {
      return false
    }

    next = day.plus_days(1) else return true
    not airings.runs_into(log, after.logs.get((channel, next)))
  })
}

fn homes_keep_their_history(before: State, after: State) -> Bool {
  after.homes.all_changes(before.homes, (_, earlier, later) => {
    (some(was), some(home)) = (earlier, later) else return true
    home.continues(was)
  })
}

fn panelists_have_own_ids(before: State, after: State) -> Bool {
  after.homes.all_changes(before.homes, (_, _, later) => {
    home = later else return true
    home.has_distinct_panelists()
  })
}

// A home may stay in a region that no population has any longer.
fn new_regions_are_known(before: State, after: State) -> Bool {
  after.homes.all_changes(before.homes, (_, earlier, later) => {
    home = later else return true
    earlier?.region == home.region or after.accepts_region(home.region)
  })
}

// Removing a report takes no key, since a background job erases them.
fn reports_are_by_own_meter(before: State, after: State, key_id: Str) -> Bool {
  after.reports.all_changes(before.reports, ((home, meter, _), _, report) => {
    if report is none { return true }
    after.keys.get(key_id)?.grant is some(:meter(own)) and own.home == home and own.meter == meter
  })
}

fn reports_have_consent(before: State, after: State) -> Bool {
  after.reports.all_changes(before.reports, ((id, _, day), _, report) => {
    if report is none { return true }
    after.homes.get(id) is some(home) and home.consented_on <= day
  })
}

// No meter is in service before its home consented.
spec fn State.meters_follow_consent(self) -> Bool {
  every id: Text {
    if @homes.row(id) is some(home) {
      every meter in home.meters { home.consented_on <= meter.tenure.from }
    }
  }
}

fn removed_homes_leave_nothing(before: State, after: State) -> Bool {
  after.homes.all_changes(before.homes, (id, _, home) => {
    if home is not none { return true }
    after.erasures.has(id) and after.keys.count_by(it => it.home, id) == 0
  })
}

fn homes_start_clean(before: State, after: State) -> Bool {
  after.homes.all_changes(before.homes, (id, _, home) => home is none or not after.erasures.has(id))
}
