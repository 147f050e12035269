import error
import random
import tasks
import server/scenarios
import ./panels { the_nine, with_news }
import ./scenes {
  airing, ask_audience, february, interval, log_of, march, playout, researcher, send_log,
  send_program, send_report, with_server,
}

with scenarios

const monday = "/channels/tv1/logs/2027-02-01"
const tuesday = "/channels/tv1/logs/2027-02-02"

test "a log is taken in any order, if its airings could have happened" {
  with_server(() => {
    send_program("news")
    system = playout()
    early = airing("news", february(1), "18:00:00", "18:30:00")
    late = airing("news", february(1), "18:30:00", "19:00:00", position: "0")
    expect system.put(monday, log_of([late, early])).status() == 204
    expect system.put(monday, log_of([])).status() == 204
    expect researcher().put(monday, log_of([])).status() == 403

    for (bad, why) in [
      (airing("film", february(1), "20:00:00", "21:00:00"), "catalog"),
      (airing("news", february(2), "00:00:00", "01:00:00"), "start on this day"),
      (airing("news", february(1), "20:00:00", "20:00:00"), "1 second to 24 hours"),
      (
        airing("news", february(1), "20:00:00", "20:00:01", end_day: february(2)),
        "1 second to 24 hours",
      ),
      (airing("news", february(1), "18:29:59", "18:40:00", position: "0"), "overlap"),
    ] {
      reply = system.put(monday, log_of([early, bad]))
      expect reply.status() == 400 and reply.contains(why)
    }
  })
}

test "what's only planned is refused" {
  with_server(() => {
    send_program("news")
    tonight = log_of([airing("news", "2027-03-01", "18:00:00", "18:30:00")])
    system = playout()
    expect system.put("/channels/tv1/logs/2027-03-01", tonight).contains("hasn't ended")
    scenarios.wait(10h)
    expect system.put("/channels/tv1/logs/2027-03-01", tonight).status() == 204
  })
}

test "an airing may pass midnight, but not overlap the next day's, whichever is sent first" {
  with_server(() => {
    send_program("film")
    system = playout()
    overrun = log_of([airing("film", february(1), "23:00:00", "01:00:00", end_day: february(2))])
    clashing = log_of([airing("film", february(2), "00:59:59", "02:00:00")])
    statuses = simulate(only: [], () => tasks.map_index(2, i => {
      if i == 0 {
        system.put(monday, overrun).status()
      } else {
        system.put(tuesday, clashing).status()
      }
    }))

    expect statuses.sorted() == [204, 409]

    following = log_of([airing("film", february(2), "01:00:00", "02:00:00")])
    expect system.put(tuesday, following).status() == 204
    expect system.put(monday, overrun).status() == 204
    expect system.put(tuesday, clashing).status() == 409
    expect system.put("/channels/tv2/logs/2027-02-02", clashing).status() == 204
    longer = log_of([airing("film", february(1), "23:00:00", "01:00:01", end_day: february(2))])
    expect system.put(monday, longer).status() == 409
  })
}

fn before_break(showing: Str = "first") -> Text {
  airing("news", march(2), "12:00:00", "12:15:00", showing)
}

fn after_break(position: Str?, showing: Str = "first") -> Text {
  airing("news", march(2), "12:17:00", "12:32:00", showing, position)
}

fn length_and_average() -> (Int, Int) {
  reply = ask_audience(["news"], march(2))
  (reply.int_at("total.program_seconds"), reply.int_at("total.average_audience"))
}

test "the part after a break needs its position, and a log without it changes nothing" {
  with_news("", () => {
    send_report(the_nine, march(2), [interval("adult", march(2), "12:00:00", "12:15:00")])
    send_log("tv1", march(2), [before_break(), after_break("900")])
    expect length_and_average() == (1_800, 817)

    for unplaced in [after_break(none), after_break("null")] {
      for (aired, field) in [
        ([before_break(), unplaced], "airings[1]"),
        ([unplaced, before_break()], "airings[0]"),
      ] {
        reply = playout().put("/channels/tv1/logs/{march(2)}", log_of(aired))
        expect reply.status() == 400 and reply.text_at("field") == field
        expect length_and_average() == (1_800, 817)
      }
    }
  })
}

test "a log with faults of several kinds is refused for the first faulty airing that was sent" {
  with_news("", () => {
    unknown = airing("missing", march(2), "12:34:00", "12:49:00")
    for (aired, why) in [
      ([before_break(), after_break(none), unknown], "position"),
      ([before_break(), unknown, after_break(none)], "catalog"),
    ] {
      reply = playout().put("/channels/tv1/logs/{march(2)}", log_of(aired))
      expect reply.status() == 400 and reply.text_at("field") == "airings[1]"
      expect reply.contains(why)
    }
  })
}

test "a position may be 0 after a break, and elsewhere one that's left out or null is 0" {
  with_news("", () => {
    send_report(the_nine, march(2), [interval("adult", march(2), "12:00:00", "12:15:00")])
    for aired in [
      [before_break(), after_break("0")],
      [before_break(), after_break(none, "repeat")],
      [before_break("repeat"), after_break(none, "repeat")],
      [
        airing("news", march(2), "12:00:00", "12:15:00", position: "null"),
        after_break("null", "repeat"),
      ],
    ] {
      send_log("tv1", march(2), aired)
      expect length_and_average() == (900, 1_633)
    }
  })
}

// A minute of a program, which really starts at `position`, whether or not the log says so.
data Part { program: Text, showing: Showing, minute: Int, position: Int, gives_position: Bool }

// Two programs and their repeats, in parts that interrupt each other, and listed in any order.
fn random_parts(seed: u32) -> List<Part> {
  var rng = random.new(seed), parts = List<Part>()
  for minute in 0..rng.below(9) {
    (program, showing) = (["film", "news"][rng.below(2)], Showing.all[rng.below(2)])
    position = 60 * parts.count(it => it.program == program and it.showing == showing)
    parts.push(Part { program, showing, minute, position, gives_position: rng.below(2) == 0 })
  }

  rng.shuffle(edit parts)
  parts
}

fn Part.sent(self) -> Text {
  (start, end) = ("12:0{@minute}:00", "12:0{@minute + 1}:00")
  position: Text? = if @gives_position { "{@position}" } else { none }
  airing(@program, february(1), start, end, @showing.name, position)
}

test "a log is refused just if a part of a first showing would be misplaced" (seed: u32) {
  var catalog = State {}
  for id in ["film", "news"] {
    catalog.programs.put(id, state.Program { title: id, producer: id })
  }

  day = Date { year: 2027, month: 2, day: 1 }
  now = day.start_of_day() + 24h
  parts = random_parts(seed)
  body = json.decode<LogBody>(log_of(parts.map(part => part.sent())))

  at_fault =
    parts.find_where(it => it.showing is :first and it.position > 0 and not it.gives_position)
  if at_fault is some(i) {
    expect read_log(catalog, day, body, now) fails e and error.field_of(e) == "airings[{i}]"
  } else {
    expect read_log(catalog, day, body, now).airings.map(it => Int(it.position))
      == parts.sorted_by(it => it.minute).map(it => if it.gives_position { it.position } else { 0 })
  }
}
