import system { FakeDisk }
import tasks
import time { Date }
import server/rules
import server/saved_state
import server/saved_state_disk
import ./state { Program }

with Fs, Disk, FileInfo, FileControl = FakeDisk.new()

fn retitle(title: Str) {
  database.change(rules.no_caller(), (state, _) => {
    state.programs.put("news", Program { title, producer: "newsroom" })
  })
}

// Returns the title, after looking on the disk for a report of the home with that name.
fn read_title(state: State) -> Text {
  title = error.found(state.programs.get("news")).title
  _ = state.reports.has((title, "tv", Date { year: 2026, month: 3, day: 2 }))
  title
}

test "a read that's cut off starts over on newer data, for as long as it has time" {
  var opened = saved_state_disk.open_in(database, "data")
  opened.fail_reads("cut-off")
  with saved_state.Store = edit opened {
    retitle("cut-off")
    expect tasks.limit_waits(10m, () => answer(state => read_title(state))) fails error.Error {
      status: 503,
      ..,
    }

    (title, _) = tasks.all(
      () => answer(state => read_title(state)),
      () => {
        _ = tasks.sleep(5m)
        retitle("readable")
      },
    )

    expect title == "readable"
  }
}

test "a question that's refused isn't tried again" {
  with saved_state.Store = saved_state_disk.open_in(database, "data") {
    began = Clock.monotonic()
    expect answer(state => read_title(state)) fails error.Error { status: 404, .. }
    expect Clock.monotonic() == began
  }
}
