// How much of a program is enough to be reached, through the real server.
import server/scenarios { Reply }
import ./panels { the_nine, the_twelve, with_news }
import ./scenes {
  airing, ask_audience, interval, march, playing, producer, researcher, send_log, send_program,
  send_report, tuned_to,
}

with scenarios

fn totals_of(reply: Reply) -> Text {
  ["reach", "program_seconds", "average_audience"].map(it => reply.json_at("total.{it}")).join(" ")
}

test "a whole airing is enough, though a repeat's fractions make the program a second longer" {
  with_news("", () => {
    aired = [
      airing("news", march(2), "12:00:00.000", "12:01:30.400"),
      airing("news", march(2), "18:00:00.800", "18:01:31.200", "repeat"),
    ]
    send_log("tv1", march(2), aired)
    send_report(the_nine, march(2), [interval("adult", march(2), "11:00:00", "13:00:00")])
    expect totals_of(ask_audience(["news"], march(2))) == "1633 91 1615"

    summary = producer("newsroom").get("/programs/news/summary?from=2026-03-02&to=2026-03-02")
    expect totals_of(summary) == "1633 91 1615"

    for day in 3..=8 { send_report(the_twelve, march(day), []) }

    weekly = researcher().post("/weekly-reach", `{"from":"2026-03-02","weeks":1}`)
    expect weekly.int_at("weeks.0.reach") == 1_633 and weekly.int_at("total.reach") == 1_633

    send_report("s1 s2", march(2), [interval("adult", march(2), "17:00:00", "19:00:00")])
    expect totals_of(ask_audience(["news"], march(2))) == "1633 91 1622"
  })
}

test "playing all of it on demand is enough, whenever the player starts" {
  with_news("", () => {
    send_log("tv1", march(2), [airing("news", march(2), "12:00:00.800", "12:01:31.200")])
    for (start, end) in [("15:00:00.000", "15:01:30.400"), ("15:00:00.700", "15:01:31.100")] {
      send_report(the_nine, march(2), [interval("adult", march(2), start, end, playing("news"))])
      expect ask_audience(["news"], march(2)).json_at("total.reach") == "1633"
    }
  })
}

fn after_noon(seconds: Int) -> Text {
  "12:{(seconds / 60).zero_pad(2)}:{(seconds % 60).zero_pad(2)}"
}

test "enough is min_seconds, or else all but two seconds, and never under one" {
  with_news("", () => {
    for (length, asked, enough) in [
      (90, none, 88),
      (181, none, 179),
      (1_800, none, 180),
      (1_800, some(1_800), 1_798),
      (2, none, 1),
    ] {
      send_log("tv1", march(2), [airing("news", march(2), "12:00:00", after_noon(length))])
      for (seen, reach) in [(enough, "1633"), (enough - 1, "null")] {
        send_report(the_nine, march(2), [interval("adult", march(2), "12:00:00", after_noon(seen))])
        expect ask_audience(["news"], march(2), min_seconds: asked).json_at("total.reach") == reach
      }
    }
  })
}

test "just missing a program isn't enough, however short it is" {
  with_news("", () => {
    send_log("tv1", march(2), [airing("news", march(2), "12:00:00.500", "12:00:01.500")])
    for (start, end, reach) in [
      ("11:00:00", "12:00:00.500", "null"),
      ("12:00:00.500", "12:00:01.500", "1633"),
      ("12:00:01.500", "13:00:00", "null"),
    ] {
      send_report(the_nine, march(2), [interval("adult", march(2), start, end)])
      expect ask_audience(["news"], march(2)).json_at("total.reach") == reach
    }
  })
}

test "a whole airing is enough only while no other is over two seconds longer" {
  with_news(the_nine, () => {
    first = airing("news", march(2), "12:00:00", "12:01:30")
    for (end, figures) in [("18:01:32", "1633 92 1598"), ("18:01:33", "null 93 1581")] {
      send_log("tv1", march(2), [first, airing("news", march(2), "18:00:00", end, "repeat")])
      expect totals_of(ask_audience(["news"], march(2))) == figures
    }
  })
}

test "two programs on two screens at once both count, and their viewer is reached once" {
  with_news("", () => {
    send_program("film")
    send_log("tv2", march(2), [airing("film", march(2), "12:00:00", "12:30:00")])
    both =
      ["tv1", "tv2"].map(it => interval("adult", march(2), "12:00:00", "12:30:00", tuned_to(it)))
    send_report("s1 s2", march(2), both)
    expect totals_of(ask_audience(["news"], march(2))) == "600 1800 600"
    expect totals_of(ask_audience(["film"], march(2))) == "600 1800 600"
    expect totals_of(ask_audience(["news", "film"], march(2))) == "600 3600 600"
  })
}

test "a program that resumes after the period's last day counts as a shorter one" {
  with_news("", () => {
    send_log("tv1", march(2), [airing("news", march(2), "23:59:00", "00:00:00", end_day: march(3))])
    send_log("tv1", march(3), [airing("news", march(3), "00:01:00", "01:00:00", position: "60")])
    minute = interval("adult", march(2), "23:59:00", "00:00:00", end_day: march(3))
    send_report("s1 s2", march(2), [minute])
    send_report(the_twelve, march(3), [])
    expect totals_of(ask_audience(["news"], march(2))) == "600 60 600"
    expect totals_of(ask_audience(["news"], march(2), march(3))) == "null 3600 10"
  })
}
