// Which timetable the daemon runs on when it's started again.
import io
import server/scenarios { checkpoint, main_host, run_command }
import ./scenes {
  commands_run, edit_timetable, refused, start_again_at, start_at, watch_until, with_example,
}

with scenarios

const warning = "Warning: running on the previous timetable: "

fn plan() -> Text { run_command("day").stdout }

fn remove_file(path: Path) { main_host().run_function(() => io.remove(path)) }

test "a restart doesn't take up a timetable that drops the prayer under way" {
  with_example(() => {
    reason = "isha is under way, and the new timetable moves or removes it"
    start_at("2027-03-03T19:35")
    edit_timetable("17:52,19:30", "17:52,")
    expect run_command("reload") == refused(reason)
    if each(true, false) { main_host().send_sigterm() } else { main_host().kill() }

    since = checkpoint()
    start_again_at("2027-03-03T19:36")
    expect commands_run()[2..] == ["relay 1 on", "relay 2 on"]
    expect since.was_logged(reason) and since.output().starts_with("{warning}{reason}\n")
    expect watch_until("2027-03-03T20:10")
      == ["19:50 Please leave quietly.", "19:55 relay 2 off", "20:05 relay 1 off"]
    expect plan().starts_with("{warning}{reason}\nWednesday")
    expect run_command("reload").stdout.starts_with("the timetable was read again\n\nWednesday")
    expect plan().starts_with("Wednesday")
  })
}

test "after a power cut, a mistyped or missing timetable leaves the last one in force" {
  with_example(() => {
    reason = "times.csv: line 5: fajr must be a 24-hour time, such as 06:15 or 19:30"
    start_at("2027-03-03T12:00")
    edit_timetable("03-04,05:40", "03-04,05:50")
    expect run_command("reload").exit_code == 0
    edit_timetable("05:50", "5.50")
    for clock in ["04:00", "04:10"] {
      main_host().power_loss()
      start_again_at("2027-03-04T{clock}")
      expect plan().starts_with("{warning}{reason}\n")
    }

    expect watch_until("2027-03-04T05:20") == ["05:20 relay 1 on"]
    expect run_command("preview rules.json times.csv") == refused(reason)
    expect run_command("serve rules.json times.csv --state new") == refused(reason)

    remove_file("times.csv")
    main_host().power_loss()
    start_again_at("2027-03-04T05:25")
    expect plan().starts_with(warning + `"times.csv": no such file or folder`)
    expect plan().contains("05:50  FAJR")
  })
}

test "a timetable that's changed while the daemon is stopped is taken up" {
  with_example(() => {
    start_at("2027-03-03T12:00")
    main_host().send_sigterm()
    edit_timetable("17:52,19:30", "17:52,19:45")
    start_again_at("2027-03-03T12:01")
    expect plan().starts_with("Wednesday") and plan().contains("19:45  ISHA")
  })
}
