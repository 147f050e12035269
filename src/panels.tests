// Panels that several files' scenes start from, built with the helpers in scenes.tests.
import ./scenes {
  airing, enroll, february, interval, march, playing, population_of, send_log, send_population,
  send_program, send_report, tuned_to, with_server,
}

// A population of 10,000.
pub const totals: Text =
  `{"age_groups":[{"from_age":3,"people":6000},{"from_age":45,"people":4000}],`
    + `"regions":[{"id":"north","people":3000},{"id":"south","people":7000}]}`

// One for each of its age groups.
pub const ann_and_bo: [(Str, Str)] = [("ann", "2000-06-01"), ("bo", "1950-06-01")]

// Four homes that report for 1 and 2 February, and a fifth whose tablet never does. In a northern
// home Ann stands for 900 people and Bo for 600, and in a southern one for 2,100 and 1,400.
pub fn with_evening(scene: fn()) {
  with_server(() => {
    send_population("2027-01-01", totals)
    send_program("film", "fjord")
    for id in ["news", "unaired"] { send_program(id) }
    first = [
      airing("news", february(1), "19:00:00", "19:15:00"),
      airing("film", february(1), "20:00:00", "21:00:00"),
    ]
    again = [airing("film", february(2), "10:00:00", "11:00:00", "repeat")]
    send_log("tv1", february(1), first)
    send_log("tv2", february(2), again)

    for home in ["n1", "n2"] { enroll(home, "north", ann_and_bo, ["tv", "tablet"]) }
    send_report("n1 n2", february(1), [interval("ann", february(1), "19:00:00", "22:00:00")])
    behind = interval("ann", february(1), "20:00:00", "20:30:00", tuned_to("tv1", 30))
    send_report("n1 n2", february(1), [behind], "tablet")
    send_report("n1 n2", february(2), [
      interval("bo", february(2), "10:00:00", "11:00:00", tuned_to("tv2")),
    ])
    send_report("n1 n2", february(2), [], "tablet")

    for home in ["s1", "s2"] { enroll(home, "south", ann_and_bo) }
    send_report("s1 s2", february(1), [
      interval("bo", february(1), "19:00:00", "19:05:00"),
      interval("ann", february(1), "20:00:00", "20:30:00"),
    ])
    send_report("s1 s2", february(2), [
      interval("ann", february(2), "08:00:00", "09:00:00", playing("film")),
    ])

    enroll("silent", "south", ann_and_bo, ["tv", "tablet"])
    for day in [february(1), february(2)] {
      send_report("silent", day, [interval("bo", day, "00:00:00", "23:00:00", playing("film"))])
    }

    scene()
  })
}

// The homes of `with_news`, and nine of them that stand for 1,633 of its 2,000 people.
pub const the_twelve = "a1 a2 a3 n1 n2 n3 w1 w2 w3 s1 s2 s3"
pub const the_nine = "a1 a2 n1 n2 w1 w2 s1 s2 s3"

// Four regions, each with three homes of one adult, which report for 2 March. Those in `viewers`
// saw all of the news, which aired on tv1 from noon to half past.
pub fn with_news(viewers: Str, scene: fn()) {
  with_server(() => {
    regions: List<(Str, Int)> = [("arctic", 100), ("north", 400), ("west", 600), ("south", 900)]
    send_population("2026-01-01", population_of(regions))
    send_program("news")
    send_log("tv1", march(2), [airing("news", march(2), "12:00:00", "12:30:00")])
    for (region, _) in regions {
      for number in 1..=3 {
        home = "{region.first_bytes(1)}{number}"
        enroll(home, region)
        send_report(home, march(2), [])
      }
    }

    send_report(viewers, march(2), [interval("adult", march(2), "12:00:00", "12:30:00")])
    scene()
  })
}
