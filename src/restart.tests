// Which timetable the daemon runs on when it's started again.
import exec { Script }
import io
import server/scenarios { checkpoint, main_host, run_command, set_disk_fault, wait, write_file }
import ./samples
import ./scenes {
  accept, commands_run, edit_file, plan, plan_for, refused, restart, serve_line, set_zone,
  start_again, start_at, stop, wait_until, watch_until, with_example,
}

with scenarios

const warning = "Warning: running on the previous timetable: "

fn remove_file(path: Path) { main_host().run_function(() => io.remove(path)) }

test "a restart doesn't take up a timetable that drops the prayer under way" {
  with_example(() => {
    reason = "isha is under way, and the new timetable moves or removes it"
    start_at("2027-03-03T19:35")
    edit_file("times.csv", "17:52,19:30", "17:52,")
    expect run_command("reload") == refused(reason)
    stop(each(:cleanly, :kill))

    since = checkpoint()
    start_again(at: "2027-03-03T19:36")
    expect commands_run()[2..] == ["relay 1 on", "relay 2 on"]
    expect since.was_logged(reason) and since.output().starts_with("{warning}{reason}\n")
    expect plan().starts_with("{warning}{reason}\nWednesday")
    expect watch_until("2027-03-03T20:10")
      == ["19:50 Please leave quietly.", "19:55 relay 2 off", "20:05 relay 1 off"]
    expect plan().starts_with("Wednesday")
  })
}

test "an accepted reload drops the warning at once" {
  with_example(() => {
    start_at("2027-03-03T10:00")
    remove_file("times.csv")
    restart(:kill, at: "2027-03-03T10:01")
    write_file("times.csv", samples.example_timetable)
    expect plan().starts_with(warning)
    expect run_command("reload").stdout.starts_with("the timetable was read again\n\nWednesday")
    expect plan().starts_with("Wednesday")
  })
}

test "after a power cut, a mistyped or missing timetable leaves the last one in force" {
  with_example(() => {
    reason = "times.csv: line 5: fajr must be a 24-hour time, such as 06:15 or 19:30"
    start_at("2027-03-03T12:00")
    edit_file("times.csv", "03-04,05:40", "03-04,05:50")
    accept("reload")
    edit_file("times.csv", "05:50", "5.50")
    for clock in ["04:00", "04:10"] {
      restart(:power_cut, at: "2027-03-04T{clock}")
      expect plan().starts_with("{warning}{reason}\n")
    }

    expect watch_until("2027-03-04T05:20") == ["05:20 relay 1 on"]
    expect run_command("preview rules.json times.csv") == refused(reason)
    expect run_command("serve rules.json times.csv --state new") == refused(reason)

    remove_file("times.csv")
    restart(:power_cut, at: "2027-03-04T05:25")
    expect plan().starts_with(warning + `"times.csv": no such file or folder`)
    expect plan().contains("05:50  FAJR")
  })
}

test "a timetable that's changed while the daemon is stopped is taken up" {
  with_example(() => {
    start_at("2027-03-03T12:00")
    stop(:cleanly)
    edit_file("times.csv", "17:52,19:30", "17:52,19:45")
    start_again(at: "2027-03-03T12:01")
    expect plan().starts_with("Wednesday") and plan().contains("19:45  ISHA")
  })
}

test "the warning comes first in each plan of the day ahead, until a later start accepts the file" {
  with_example(() => {
    start_at("23:50")
    stop(:kill)
    edit_file("times.csv", "2027-03-02", "\"2027-03-02\nx\"")
    Exec.register_once("echo", Script { code: 1 }, ["1", "off"])
    start_again(at: "23:58")
    lines = plan().lines().map(line => "{line}")
    expect lines[0].starts_with(warning) and lines[1].contains("lights is failing")
    expect run_command("funeral 24:30").stdout.contains("\n\n{warning}")
    expect plan_for("2027-03-02").starts_with("Tuesday")
    expect run_command("reload").exit_code == 1
    since = checkpoint()
    wait(3m)
    expect since.output().starts_with(warning)  // It's printed again at midnight.

    stop(:kill)
    write_file("times.csv", samples.example_timetable)
    start_again(at: "2027-03-02T00:05")
    expect plan().starts_with("Tuesday")
  })
}

test "with no previous timetable that fits the rules, a start goes by the file alone" {
  with_example(() => {
    start_at("19:35")
    stop(:kill)
    if each(true, false) {
      remove_file("state/timetable.json")
    } else {
      edit_file("rules.json", `"taraweeh"`, `"qiyam"`)
    }

    write_file("times.csv", "isha\n")
    expect run_command(serve_line) == refused("times.csv: there's no column named date")
    write_file("times.csv", "date,isha\n2027-03-01,21:00\n")
    start_again(at: "19:36")
    expect plan().starts_with("Monday") and plan().contains("21:00  ISHA")
  })
}

test "the previous timetable's times follow a corrected time zone" {
  with_example(() => {
    start_at("09:00")
    stop(:kill)
    set_zone("Europe/Paris")
    remove_file("times.csv")
    start_again(at: "09:01")
    expect plan().contains("13:00  DHUHR")
  })
}

test "a damaged copy of the timetable stops the daemon from starting" {
  with_example(() => {
    write_file("state/timetable.json", `{"text":"date,fajr`)
    expect run_command(serve_line).stderr.starts_with("miqat: state/timetable.json: ")
  })
}

test "removing a damaged copy lets the daemon start, with what staff had entered" {
  with_example(() => {
    start_at("14:00")
    accept("delay isha 20:00")
    stop(:kill)
    write_file("state/timetable.json", `{"text":"date,fajr`)
    expect run_command(serve_line).exit_code == 1
    remove_file("state/timetable.json")
    start_again(at: "14:05")
    expect plan().starts_with("Monday") and plan().contains("20:00  ISHA")
  })
}

test "on a full disk, neither a reload nor a start takes up a new timetable" {
  with_example(() => {
    reason = "the new timetable couldn't be saved"
    start_at("14:00")
    set_disk_fault(:full)
    restart(:kill, at: "14:01")
    expect plan().starts_with("Monday")

    edit_file("times.csv", "17:48,19:30", "17:48,19:45")
    expect run_command("reload").stderr.starts_with("miqat: {reason}")
    expect plan().contains("19:30  ISHA")
    restart(:power_cut, at: "14:02")
    expect plan().starts_with(warning + reason) and plan().contains("19:30  ISHA")
  })
}

test "a first start on a full disk runs, and saves its timetable once there's room" {
  with_example(() => {
    write_file("state/lock", "")
    set_disk_fault(:full)
    start_at("19:35")
    expect commands_run() == ["relay 1 on", "relay 2 on"]
    set_disk_fault(:ok)
    wait(1m)
    remove_file("times.csv")
    restart(:power_cut, at: "19:37")
    expect plan().starts_with(warning) and plan().contains("ISHA began at 19:30")
  })
}

test "whatever fails, a restart never goes back from a reload that was accepted" {
  with_example(() => {
    start_at("14:00")
    edit_file("times.csv", "17:48,19:30", "17:48,19:45")
    answer = simulate(() => run_command("reload"))
    remove_file("times.csv")
    restart(:power_cut, and_then: 0s)
    after = plan()
    if answer.exit_code == 0 {
      expect after.contains("19:45  ISHA")
    } else {
      expect after.contains("19:45  ISHA") or after.contains("19:30  ISHA")
    }
  })
}

test "whichever write fails, a restart falls back on the timetable that was in force" {
  with_example(() => {
    start_at("14:00")
    edit_file("times.csv", "17:48,19:30", "17:48,19:45")
    passing = each(0..8)
    main_host().edit_disk(disk => disk.failing_changes = [passing])
    isha = if run_command("reload").exit_code == 0 { "19:45  ISHA" } else { "19:30  ISHA" }
    main_host().edit_disk(disk => disk.failing_changes = [])
    expect plan().contains(isha)
    remove_file("times.csv")
    restart(:kill, and_then: 0s)
    expect plan().contains(isha)
  })
}

fn times_of_commands_until(clock: Str) -> Text {
  watch_until(clock).map(line => "{line[..5]}").join(" ")
}

test "a file that's refused at a start is taken up once the last prayer that it lacks is over" {
  with_example(() => {
    no_row = "{warning}the new timetable has no row for 2027-03-10"
    start_at("2027-03-10T10:00")
    header = samples.example_timetable.cut('\n').0.utf8_lossy()
    write_file("times.csv", "{header}\n2027-03-11,05:25,,13:00,,16:30,18:06,19:45,\n")
    restart(:cleanly, at: "2027-03-10T11:00")
    expect plan().starts_with("{no_row}, whose dhuhr starts")
    expect times_of_commands_until("2027-03-10T14:00") == "12:30 12:50 12:55 13:20 13:30"
    expect plan().starts_with("{no_row}, whose asr starts")
    expect times_of_commands_until("2027-03-10T20:19")
      == "16:00 16:20 16:25 16:50 17:54 17:59 18:24 19:35 19:40 20:05 20:10"
    expect plan().starts_with("{warning}isha still needs lights")
    expect watch_until("2027-03-10T20:20") == ["20:20 relay 1 off"]
    expect plan().starts_with("Wednesday")

    if each(false, true) {
      remove_file("times.csv")
      restart(:power_cut, at: "2027-03-10T23:00")
    }

    wait_until("2027-03-11T04:50")
    expect watch_until("2027-03-11T04:55") == ["04:55 relay 1 on"]
  })
}

test "a missing file is logged once and taken up when it's back, but no later edit is" {
  with_example(() => {
    start_at("2027-03-03T10:00")
    remove_file("times.csv")
    stop(:cleanly)
    restarted = checkpoint()
    start_again(at: "2027-03-03T10:00")
    wait(10m)
    expect restarted.log_lines().count(line => line.contains("no such file or folder")) == 1

    since = checkpoint()
    write_file("times.csv", samples.example_timetable.replace("17:52,19:30", "17:52,19:45"))
    wait(1m)
    expect since.output().starts_with("Wednesday") and since.output().count("19:45  ISHA") == 1
    expect since.was_logged("the timetable was read again, and is now in force")
    expect plan().starts_with("Wednesday") and plan().contains("19:45  ISHA")

    wait_until("2027-03-03T10:15")
    edit_file("times.csv", "17:52,19:45", "17:52,20:00")
    wait_until("2027-03-03T11:00")
    expect plan().contains("19:45  ISHA")
  })
}

test "a refused reload changes the warning's reason, but never begins the tries" {
  with_example(() => {
    reason = "times.csv: there's no column named date"
    start_at("10:00")
    remove_file("times.csv")
    is_warning = each(false, true)
    if is_warning { restart(:kill, at: "10:01") }

    since = checkpoint()
    write_file("times.csv", "isha\n")
    expect run_command("reload") == refused(reason)
    expect plan().starts_with(warning + reason) == is_warning
    wait(2m)
    expect since.log_lines().count(line => line.contains("previous timetable: {reason}"))
      == if is_warning { 1 } else { 0 }
    write_file("times.csv", samples.example_timetable.replace("17:48,19:30", "17:48,19:45"))
    wait(1m)
    expect plan().starts_with("Monday") and plan().contains("19:45  ISHA") == is_warning
  })
}

test "a file that a start couldn't save is taken up once there's room" {
  with_example(() => {
    start_at("14:00")
    stop(:kill)
    edit_file("times.csv", "17:48,19:30", "17:48,19:45")
    set_disk_fault(:full)
    since = checkpoint()
    start_again(at: "14:01")
    wait(3m)
    expect plan().starts_with(warning) and plan().contains("19:30  ISHA")
    expect since.log_lines().count(line => line.contains("new timetable couldn't be saved")) == 1
    set_disk_fault(:ok)
    wait(1m)
    expect plan().starts_with("Monday") and plan().contains("19:45  ISHA")
  })
}
