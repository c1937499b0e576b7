import server/scenarios { run_command, start_command, wait, write_file }
import ./samples
import ./scenes {
  accept, commands_run, edit_file, phones, plan, refused, restart, start_at, text_of, times_run,
  watch_until, with_example, write_with_every_column,
}

with scenarios

test "a new timetable is taken up, and repeats nothing that was announced" {
  with_example(() => {
    scenes.set_clock("12:56")
    daemon = start_command(scenes.serve_line)
    wait(1s)
    accept("delay asr 16:40")
    write_with_every_column("date,dhuhr,asr\n2027-03-01,13:05,16:20\n2027-03-02,,\n")
    if each(true, false) { daemon.signal(:hup) } else { accept("reload") }

    wait(1s)
    expect plan().contains("13:05  DHUHR") and plan().contains("16:40  ASR")
    wait(8m)
    expect times_run(phones) == 1
  })
}

test "a timetable that's wrong, or drops a prayer that's under way, leaves the old one in force" {
  with_example(() => {
    start_at("13:05")
    before = plan()
    write_file("times.csv", "dhuhr\n")
    expect run_command("reload") == refused("times.csv: there's no column named date")
    write_file("times.csv", "date,dhuhr\n2027-03-02,13:00\n")
    expect run_command("reload")
      == refused("dhuhr is under way, and the new timetable moves or removes it")
    expect plan() == before
  })
}

test "a prayer is under way for a reload from its quiet time before to its quiet time after" {
  with_example(() => {
    (clock, exit_code) = each(("12:57", 0), ("12:58", 1), ("13:12", 1), ("13:13", 0))
    edit_file("rules.json", `"after": 20`, `"after": 0`)
    edit_file("rules.json", `"after": 10`, `"after": 0`)
    start_at(clock)
    write_with_every_column("date,dhuhr\n2027-03-01,13:30\n2027-03-02,\n")
    expect run_command("reload").exit_code == exit_code
  })
}

test "next month's timetable doesn't put the lights out on people who are leaving" {
  with_example(() => {
    start_at("19:50")
    write_with_every_column("date,isha\n2027-03-02,\n2027-04-01,21:00\n")
    expect run_command("reload")
      == refused("isha still needs lights, and the new timetable moves or removes it")
    wait(1s)
    expect times_run("relay 1 off") == 0
    expect watch_until("20:05") == ["19:55 relay 2 off", "20:05 relay 1 off"]
    accept("reload")
  })
}

test "emptying a prayer's cell calls it off, though people may be gathering" {
  with_example(() => {
    start_at("2027-03-03T19:20")
    edit_file("times.csv", "17:52,19:30", "17:52,")
    accept("reload")
    wait(1s)
    expect commands_run() == ["relay 1 on", "relay 2 on", "relay 1 off", "relay 2 off"]
  })
}

test "a timetable that catches up with a delay is taken up during that prayer" {
  with_example(() => {
    start_at("19:59")
    accept("delay isha 20:00")
    write_with_every_column("date,isha\n2027-03-01,20:00\n2027-03-02,\n")
    expect run_command("reload").stdout.contains("20:00  ISHA")
  })
}

test "a timetable that's loaded early doesn't put the lights out on people who are gathering" {
  with_example(() => {
    reason = "the new timetable has no row for 2027-03-03, whose isha starts within 24 hours"
    start_at("2027-03-03T19:20")
    rows = samples.example_timetable.utf8_lossy()
    write_file("times.csv", rows.lines().filter(row => row >= "2027-03-04").join("\n"))
    expect run_command("reload") == refused(reason)
    if each(false, true) {
      restart(:power_cut, and_then: 0s)
      expect plan().starts_with("Warning: running on the previous timetable: {reason}\n")
    }

    expect watch_until("2027-03-03T20:10").filter(line => line.ends_with("off"))
      == ["19:55 relay 2 off", "20:05 relay 1 off"]
    accept("reload")
  })
}

test "a row is needed from 24 hours before its gathering's start, as staff last gave it" {
  with_example(() => {
    (clock, exit_code) = each(("02T00:29", 0), ("02T00:30", 1), ("03T00:10", 1), ("03T01:05", 0))
    write_file("times.csv", "date,isha\n2027-03-02,19:30\n")
    start_at("2027-03-01T09:00")
    accept("delay isha 24:30 --date 2027-03-02")
    accept("funeral 14:00 --date 2027-03-02")  // This needs no row.
    scenes.set_clock("2027-03-{clock}")
    write_file("times.csv", "date,isha\n2027-03-03,19:30\n")
    expect run_command("reload").exit_code == exit_code
  })
}

test "a funeral that's entered by staff and then in the timetable is announced once" {
  with_example(() => {
    start_at("2027-03-03T09:00")
    accept("funeral 14:00")
    write_file("times.csv", samples.example_timetable.replace("\n", ",\n"))
    edit_file("times.csv", "taraweeh,", "taraweeh,funeral")
    edit_file("times.csv", "17:52,19:30,20:00,", "17:52,19:30,20:00,14:00")
    expect run_command("reload") == refused(
      "the new timetable's funeral on 2027-03-03 is at the time of another, "
        + "so cancel funeral-1 on 2027-03-03 to hold them together"
    )
    accept("cancel funeral-1")
    accept("reload")
    expect plan().count("funeral-call") == 1 and plan().contains("13:59  announce funeral-call")
  })
}

test "a reload finds two funerals at one time across midnight, after a delay and weeks ahead" {
  with_example(() => {
    write_file("times.csv", "date\n")
    start_at("09:00")
    accept("funeral 23:00 --date 2027-04-01")
    accept("delay funeral-1 24:10 --date 2027-04-01")
    write_file("times.csv", "date,funeral\n2027-04-02,00:10\n")
    expect run_command("reload").stderr.contains("so cancel funeral-1 on 2027-04-01")
    write_file("times.csv", "date,funeral\n2027-04-01,24:20\n2027-04-02,00:20\n")
    expect run_command("reload").stderr.contains("so empty the cell on 2027-04-02")
    write_file("times.csv", "date,funeral\n2027-04-01,23:00\n")
    accept("reload")
  })
}

test "two funerals that were already at one time don't stop a reload" {
  with_example(() => {
    write_file("times.csv", "date,funeral\n2027-03-01,14:00\n")
    added = `{"moves":[],"ramadans":[],"kept_seasons":[],"funerals":{"2027-03-01":`
      + `[{"name":"funeral-1","start":"2027-03-01T14:00:00Z","is_canceled":false}]}}`
    write_file("state/entries.json", added)
    start_at("09:00")
    edit_file("times.csv", "14:00\n", "14:00\n2027-03-02,14:00\n")
    expect run_command("reload").stdout.count("14:00  FUNERAL") == 2
  })
}

// Writes the example's timetable without these columns.
fn drop_columns(names: [Str]) {
  example = samples.example_timetable.utf8_lossy()
  rows = example.lines().map(row => row.split(',').map(cell => "{cell}"))
  var text = ""
  for row in rows {
    var kept = List<Text>()
    for i, cell in row {
      if not names.has(rows[0][i]) { kept.push(cell) }
    }

    text.add("{kept.join(",")}\n")
  }

  write_file("times.csv", text)
}

fn no_column(name: Str, date: Str) -> Text {
  "the new timetable has no column for {name}, which is still to come on {date} "
    + "(the column can be kept with empty cells)"
}

test "a timetable that has lost its isha column doesn't take tonight's isha with it" {
  with_example(() => {
    reason = no_column("isha", "2027-03-03")
    start_at("2027-03-03T14:00")
    accept("delay isha 20:00")
    drop_columns(["isha"])
    expect run_command("reload") == refused(reason)
    expect plan().contains("20:00  ISHA")
    restart(:cleanly, and_then: 2m)
    expect plan().starts_with("Warning: running on the previous timetable: {reason}\n")
    expect plan().contains("20:00  ISHA")

    drop_columns(["jumuah"])
    expect run_command("reload") == refused(no_column("jumuah", "2027-03-05"))

    drop_columns(["isha"])
    rows = text_of("times.csv")
    write_file("times.csv", rows.replace("\n", ",\n").replace("taraweeh,", "taraweeh,isha"))
    accept("reload")
    expect not plan().contains("ISHA")
  })
}

test "a column is needed only in its season, and a funeral from staff needs none" {
  with_example(() => {
    start_at("2027-03-03T14:00")
    accept("funeral 15:00")
    drop_columns(["eid", "taraweeh"])
    if each(false, true) {
      accept("ramadan 2027-02-08")
      expect run_command("reload") == refused(no_column("taraweeh", "2027-03-03"))
    } else {
      expect run_command("reload").stdout.contains("15:00  FUNERAL-1")
    }
  })
}

test "a column isn't needed once its last gathering is over" {
  with_example(() => {
    start_at("2027-03-06T14:00")
    drop_columns(["jumuah"])
    accept("reload")
  })
}

test "a column is needed until the time that staff last gave, however far ahead that is" {
  with_example(() => {
    name = each("asr", "funeral")
    write_file("times.csv", "date,{name}\n2029-12-01,14:00\n")
    start_at("09:00")
    accept("delay {name} 16:00 --date 2029-12-01")
    if each(false, true) { scenes.set_clock("2029-12-01T15:00") }
    write_file("times.csv", "date\n2029-12-01\n")
    expect run_command("reload") == refused(no_column(name, "2029-12-01"))
  })
}

test "a missing row is named before a missing column" {
  with_example(() => {
    start_at("2027-03-03T14:00")
    drop_columns(["isha"])
    edit_file("times.csv", "2027-03-03,05:40,,13:00,,16:15,17:52,20:00\n", "")
    expect run_command("reload")
      == refused("the new timetable has no row for 2027-03-03, whose asr starts within 24 hours")
    drop_columns(["isha"])
    expect run_command("reload") == refused(no_column("isha", "2027-03-03"))
  })
}

test "a jumuah that's out of order is refused, but it may come before dhuhr" {
  with_example(() => {
    start_at("2027-03-03T09:00")
    command = each("preview rules.json times.csv", "reload")
    hint = "(1 pm is 13:00, and midnight is 24:00)"
    edit_file("times.csv", ",12:45", ",01:15")
    expect run_command(command) == refused("times.csv: line 6: jumuah is before fajr {hint}")
    edit_file("times.csv", ",01:15", ",16:20")
    expect run_command(command) == refused("times.csv: line 6: asr is before jumuah {hint}")
    edit_file("times.csv", ",16:20", "13:00,12:45")
    accept(command)
  })
}
