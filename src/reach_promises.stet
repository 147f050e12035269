// Promises about who is reached, which hold although fractions of a second are dropped. The real
// times here are in microseconds, and are any that would have been stored as the rows' whole
// seconds.
part of measuring

const one_second = 1_000_000

// Someone who saw all of a program, in one airing or playing of a second or more, is reached.
pub proof fn seeing_all_is_enough(
  measured: Measurement,
  state: State,
  query: Query,
  at: Size,
  program: Text,
  real_length: Int,
  interval: Interval,
) {
  require is_measurement(measured, state, query), at < measured.viewers.size
  require query.programs.has(program), real_length >= one_second
  require lasts(logged(state, query.period.to), program, real_length)
  require interval.panelist == measured.sample.members[at].id
  require was_reported(state, measured.sample.members[at].home, query.period, interval)
  require shows_all(logged(state, query.period.to), interval, program, real_length)

  claim measured.viewers[at].is_reached

  (member, period) = (measured.sample.members[at], query.period)
  (aired, whole) = (logged(state, period.to), real_length / one_second)

  // Its stored length is at most two more than its whole seconds, and they saw all of those.
  spans.count_from_start(whole + 2, second => has_aired(aired, program, second))
  spans.count_from_start(
    whole,
    second => Counted.all_modes.includes(
      saw(state, member, period, program, second, :live),
      saw(state, member, period, program, second, :repeat),
      saw(state, member, period, program, second, :catch_up),
    ),
  )

  prove saw_enough(state, member, query, program)
  prove is_viewer(measured.viewers[at], state, member, query)
}

// Someone who saw none of the programs never is. Times that were apart stay apart when they're
// stored, as `days.second_of` never puts an earlier one later.
pub proof fn seeing_nothing_is_not_enough(
  measured: Measurement,
  state: State,
  query: Query,
  at: Size,
) {
  require is_measurement(measured, state, query), at < measured.viewers.size
  require every program in query.programs {
    every second: Int {
      every mode: Mode {
        not saw(state, measured.sample.members[at], query.period, program, second, mode)
      }
    }
  }

  claim not measured.viewers[at].is_reached
}

spec fn is_stored_as(real: Int, second: Int) -> Bool {
  second * one_second <= real < (second + 1) * one_second
}

// All its whole seconds aired, and no airing ran more than a second past its end. That second
// allows for a slow clock, or for a `position` that was rounded up.
spec fn lasts(aired: [Broadcast], program: Text, real_length: Int) -> Bool {
  (every second in 0..real_length / one_second { has_aired(aired, program, second) })
    and every it in aired {
      it.airing.program != program or any start: Int {
        any end: Int {
          is_stored_as(start, it.airing.start)
            and is_stored_as(end, it.airing.end)
            and it.airing.position * one_second + end - start <= real_length + one_second
        }
      }
    }
}

spec fn shows_all(aired: [Broadcast], interval: Interval, program: Text, real_length: Int) -> Bool {
  // The program began on the screen at `start`, and the interval lasted at least until it ended.
  any start: Int {
    end = start + real_length
    interval.start * one_second <= start
      and end < (interval.end + 1) * one_second
      and match interval.source {
        :on_demand(player) => player.program == program and player.position == 0
        :channel(tuned) => any it in aired {
          it.channel == tuned.channel
            and it.airing.program == program
            and it.airing.position == 0
            and is_stored_as(start, it.airing.start + tuned.delay_seconds)
            and is_stored_as(end, it.airing.end + tuned.delay_seconds)
        }
      }
  }
}
