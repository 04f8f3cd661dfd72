import system { FakeLog, FakeStdout }

// In the long run, the rates would be 65, 20 and 15, and then 153, 197 and 50.
test "tenants and workers that run at the same time get the rates that they should" {
  var stdout = FakeStdout.new()
  code = with Console = edit stdout, Log = FakeLog.new() { main() }
  expect code == 0
  expect stdout.out.utf8_lossy().lines() == [
    "requests a second  desktop  database  backup",
    "1 worker                64        20      15",
    "4 workers              152       195      51",
  ]
}

test "the floors and the ceiling hold in whatever order the tasks run" {
  simulate(only: [], () => {
    [desktop, database, backup] = run(4) else panic("there are three tenants")
    expect desktop >= 2 * 60 and database >= 2 * 10 and backup <= 2 * 50 + 4
  })
}

test "a worker that was told to wait serves a request as soon as its ceiling is lifted" {
  with Disks = Store {} {
    Disks.join("backup", Profile { ceiling: Ceiling { rate: Rate.per_hour(1), burst: 1 } })
    for request in 0..2 { Disks.push("backup", request) }
    _ = tasks.within(2s, () => tasks.all(work, () => {
      _ = tasks.sleep(1s)
      Disks.join("backup", Profile {})
    }))

    expect Disks.done_for("backup") == 2
  }
}
