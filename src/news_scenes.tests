// Helpers for the scenes in which four regions watch the news on 2 March 2026.
import server/scenarios { Reply }
import ./march_scenes { put_population }
import ./scenes { airing, enroll, interval, march, send_log, send_program, send_report }

// Together they stand for 1,633 of the 2,000 people.
pub const the_nine = "a1 a2 n1 n2 w1 w2 s1 s2 s3"

// Three homes in each region, which report for 2 March. Those in `viewers` saw all of the news,
// which aired from noon to half past.
pub fn with_news(viewers: Str, scene: fn()) {
  scenes.with_server(() => {
    regions: List<(Str, Int)> = [("arctic", 100), ("north", 400), ("west", 600), ("south", 900)]
    put_population("2026-01-01", regions)
    send_program("news")
    send_log("tv1", march(2), [airing("news", march(2), "12:00:00", "12:30:00")])
    for (region, _) in regions {
      for number in 1..=3 {
        home = "{region.first_bytes(1)}{number}"
        enroll(home, region)
        send_report(home, march(2), [])
      }
    }

    send_report(viewers, march(2), [interval("adult", march(2), "12:00:00", "12:30:00")])
    scene()
  })
}
