import tasks
import server/scenarios { run_command, set_disk_fault, start_command, wait, write_file }
import ./samples
import ./scenes {
  accept, commands_run, edit_file, phones, plan, plan_for, refused, restart, start_again, start_at,
  stop, text_of, times_run, watch_until, with_example,
}

with scenarios

// Writes this timetable, with the example's other columns left empty.
fn write_with_every_column(timetable: Str) {
  (header, some(rows)) = timetable.cut('\n') else panic("it has a header")
  all = samples.example_timetable.cut('\n').0.utf8_lossy()
  others = all.split(',').filter(name => not header.contains(name))
  padded = rows.replace("\n", "{",".repeat(others.size)}\n")
  write_file("times.csv", "{header},{others.join(",")}\n{padded}")
}

test "a delay moves the commands that are still to come" {
  with_example(() => {
    start_at("12:20")
    expect run_command("delay dhuhr 13:10").stdout
      .starts_with("dhuhr on 2027-03-01 is now at 13:10\n")
    expect watch_until("13:45")
      == ["13:00 relay 2 on", "13:05 {phones}", "13:30 relay 2 off", "13:40 relay 1 off"]
  })
}

test "a long delay at the last minute repeats nothing, and leaves nobody in the dark" {
  with_example(() => {
    start_at("12:56")
    expect commands_run() == ["relay 1 on", "relay 2 on", phones]
    accept("delay dhuhr 13:10")
    expect run_command("delay dhuhr 14:30").stdout
      .contains("14:25  (silence-phones for dhuhr was already made)")
    restart(:power_cut)
    expect commands_run()[3..] == ["relay 1 on", "relay 2 on"]
    expect watch_until("14:55") == ["14:50 relay 2 off"]
  })
}

test "a prayer that's delayed onto another's announcement is protected from it" {
  with_example(() => {
    start_at("19:15")
    accept("delay maghrib 19:20")
    wait(1s)
    expect times_run(phones) == 1  // This one is maghrib's. Isha's would be at 19:25.
    expect watch_until("19:45").is_empty()
  })
}

test "an isha after midnight is still that evening's" {
  with_example(() => {
    write_file("times.csv", "date,isha\n2027-03-01,24:10\n2027-03-02,24:10\n")
    start_at(each("23:55", "2027-03-02T00:05"))
    expect run_command("delay isha 24:20").stdout.starts_with("isha on 2027-03-01 is now")
    expect plan().contains("00:20  ISHA, moved from 00:10")
  })
}

test "a time that has just passed doesn't delay the next night's isha" {
  with_example(() => {
    write_file("times.csv", "date,isha\n2027-03-01,24:10\n2027-03-02,24:10\n")
    start_at("2027-03-02T00:21")
    expect run_command("delay isha 24:20")
      == refused("the isha at 00:10 is listed under 2027-03-01, so give the date that you mean")
  })
}

test "a delay that makes no sense, or can't be saved, changes nothing" {
  with_example(() => {
    start_at("14:00")
    before = plan()
    expect run_command("delay isha 19:29")
      == refused("isha can't be earlier than the timetable's 19:30")
    expect run_command("delay isha 07:45")
      == refused("07:45 on 2027-03-01 has passed (1 pm is 13:00, and midnight is 24:00)")
    expect run_command("delay jumuah 15:00")
      == refused("there's no jumuah on 2027-03-01, which has fajr, dhuhr, asr, maghrib, isha")
    expect run_command("delay isha 20:00 --date 2027-04-01")
      == refused("there's no isha on 2027-04-01, which has nothing")
    expect run_command("delay isha 8pm").exit_code == 2
    set_disk_fault(:full)
    expect run_command("delay isha 20:00").stderr.contains("couldn't be saved")
    set_disk_fault(:ok)
    expect plan() == before
  })
}

test "a delay on a 12-hour clock doesn't leave the real fajr dark" {
  with_example(() => {
    start_at("2027-03-03T05:00")
    expect run_command("delay fajr 17:40")
      == refused("fajr can't be after dhuhr, which is at 13:00")
    expect plan().contains("05:40  FAJR, protected")
    expect commands_run() == ["relay 1 on", "relay 2 off"]
    expect watch_until("2027-03-03T05:40") == ["05:30 relay 2 on", "05:35 {phones}"]
  })
}

test "a delay may join another prayer but not pass it, by the times in force" {
  with_example(() => {
    start_at("2027-03-03T05:00")
    accept("delay maghrib 19:30")
    expect run_command("delay maghrib 19:31")
      == refused("maghrib can't be after isha, which is at 19:30")
    accept("delay isha 20:00")
    accept("delay maghrib 19:31")
    expect run_command("delay isha 19:30")
      == refused("isha can't be before maghrib, which is at 19:31")
  })
}

test "a jumuah that's out of order is refused, but it may come before dhuhr" {
  with_example(() => {
    start_at("2027-03-03T09:00")
    command = each("preview rules.json times.csv", "reload")
    hint = "(1 pm is 13:00, and midnight is 24:00)"
    edit_file("times.csv", ",12:45", ",01:15")
    expect run_command(command) == refused("times.csv: line 6: jumuah is before fajr {hint}")
    edit_file("times.csv", ",01:15", ",16:20")
    expect run_command(command) == refused("times.csv: line 6: asr is before jumuah {hint}")
    edit_file("times.csv", ",16:20", "13:00,12:45")
    accept(command)
  })
}

test "a delay that was saved out of order stands" {
  with_example(() => {
    start_at("05:00")
    accept("delay fajr 06:40")
    stop(:cleanly)
    saved = text_of("state/entries.json")
    write_file("state/entries.json", saved.replace("T06:40", "T17:40"))
    start_again(and_then: 0s)
    expect run_command("reload").stdout.contains("17:40  FAJR")
    expect run_command("delay isha 20:00").stdout.contains("17:40  FAJR")
    expect run_command("delay fajr 05:45").stdout.contains("05:45  FAJR")
  })
}

test "going back to the timetable's time undoes a delay" {
  with_example(() => {
    start_at("14:00")
    before = plan()
    accept("delay isha 20:00")
    expect plan() != before
    accept("delay isha 19:30")
    expect plan() == before
  })
}

test "a time from staff stands when the timetable changes, even if it was the timetable's own" {
  with_example(() => {
    start_at("14:00")
    expect run_command("delay isha 19:30").stdout.starts_with("isha on 2027-03-01 is now at 19:30")
    write_with_every_column("date,isha\n2027-03-01,19:15\n2027-03-02,\n")
    expect run_command("reload").stdout.contains("19:30  ISHA")
  })
}

test "whatever fails, a delay that was accepted is kept" {
  with_example(() => {
    start_at("14:00")
    answer = simulate(() => run_command("delay isha 20:00"))
    restart(:power_cut, and_then: 0s)
    after = plan()
    expect after.contains("20:00  ISHA")
      or (answer.exit_code != 0 and after.contains("19:30  ISHA"))
  })
}

test "a funeral extends the runs, and only its own call is made in a protected period" {
  with_example(() => {
    start_at("13:05")
    expect run_command("funeral 13:15").stdout.starts_with("funeral-1 on 2027-03-01 is at 13:15\n")
    expect watch_until("13:50") == [
      "13:14 Please form rows for the funeral prayer.",
      "13:35 relay 2 off",
      "13:45 relay 1 off",
    ]
  })
}

test "a funeral can be moved or canceled, and its name isn't used again" {
  with_example(() => {
    start_at("09:00")
    accept("funeral 14:00")
    expect run_command("delay funeral-1 13:30").stdout
      .contains("13:30  FUNERAL-1, moved from 14:00")
    accept("cancel funeral-1")
    expect not plan().contains("FUNERAL")
    expect run_command("funeral 14:00").stdout.contains("14:00  FUNERAL-2, protected")
    expect run_command("cancel isha") == refused("staff have added no isha on 2027-03-01")
  })
}

test "a funeral that's entered on both sides of midnight is one prayer, and is called once" {
  with_example(() => {
    start_at("23:58")
    accept("funeral 24:10")
    wait(4m)
    expect run_command("funeral 00:10").stdout
      .starts_with("funeral-1 on 2027-03-01 is already at 24:10\n")
    expect watch_until("2027-03-02T00:15").filter(line => line.contains("Please"))
      == ["00:05 {phones}", "00:09 Please form rows for the funeral prayer."]
  })
}

test "just after midnight, the name of last evening's funeral doesn't change today's" {
  with_example(() => {
    start_at("23:58")
    accept("funeral 24:10")
    accept("funeral 14:00 --date 2027-03-02")
    wait(4m)
    expect plan().contains("00:10  FUNERAL-1")
    expect run_command(each("cancel funeral-1", "delay funeral-1 00:20")) == refused(
      "the funeral-1 at 00:10 is listed under 2027-03-01, so give the date that you mean"
    )
    expect plan().contains("14:00  FUNERAL-1")
  })
}

test "moving a funeral to another's time doesn't repeat that prayer's announcements" {
  with_example(() => {
    start_at("13:54")
    accept("funeral 14:00")
    accept("funeral 15:00")
    expect watch_until("13:56") == ["13:55 {phones}"]
    expect run_command("delay funeral-2 14:00") == refused(
      "funeral-1 on 2027-03-01 is at that time, "
        + "so cancel funeral-2 on 2027-03-01 to hold them together"
    )
    expect watch_until("14:05") == ["13:59 Please form rows for the funeral prayer."]
    expect times_run(phones) == 1
  })
}

test "a funeral that's entered by staff and then in the timetable is announced once" {
  with_example(() => {
    start_at("2027-03-03T09:00")
    accept("funeral 14:00")
    write_file("times.csv", samples.example_timetable.replace("\n", ",\n"))
    edit_file("times.csv", "taraweeh,", "taraweeh,funeral")
    edit_file("times.csv", "17:52,19:30,20:00,", "17:52,19:30,20:00,14:00")
    expect run_command("reload") == refused(
      "the new timetable's funeral on 2027-03-03 is at the time of another, "
        + "so cancel funeral-1 on 2027-03-03 to hold them together"
    )
    accept("cancel funeral-1")
    accept("reload")
    expect plan().count("funeral-call") == 1 and plan().contains("13:59  announce funeral-call")
  })
}

test "a reload finds two funerals at one time across midnight, after a delay and weeks ahead" {
  with_example(() => {
    write_file("times.csv", "date\n")
    start_at("09:00")
    accept("funeral 23:00 --date 2027-04-01")
    accept("delay funeral-1 24:10 --date 2027-04-01")
    write_file("times.csv", "date,funeral\n2027-04-02,00:10\n")
    expect run_command("reload").stderr.contains("so cancel funeral-1 on 2027-04-01")
    write_file("times.csv", "date,funeral\n2027-04-01,24:20\n2027-04-02,00:20\n")
    expect run_command("reload").stderr.contains("so empty the cell on 2027-04-02")
    write_file("times.csv", "date,funeral\n2027-04-01,23:00\n")
    accept("reload")
  })
}

test "two funerals that were already at one time don't stop a reload" {
  with_example(() => {
    write_file("times.csv", "date,funeral\n2027-03-01,14:00\n")
    added = `{"moves":[],"ramadans":[],"kept_seasons":[],"funerals":{"2027-03-01":`
      + `[{"name":"funeral-1","start":"2027-03-01T14:00:00Z","is_canceled":false}]}}`
    write_file("state/entries.json", added)
    start_at("09:00")
    edit_file("times.csv", "14:00\n", "14:00\n2027-03-02,14:00\n")
    expect run_command("reload").stdout.count("14:00  FUNERAL") == 2
  })
}

test "a saved time that's days from its date stops the daemon from starting" {
  with_example(() => {
    start_at("09:00")
    accept(each("funeral 20:00", "delay isha 20:00"))
    stop(:cleanly)
    saved = text_of("state/entries.json")
    write_file("state/entries.json", saved.replace("03-01T20:00", "03-09T20:00"))
    expect run_command(scenes.serve_line).stderr.starts_with("miqat: state/entries.json: ")
  })
}

test "staff who act at once lose no change, and don't add one funeral twice" {
  with_example(() => {
    start_at("09:00")
    asked = ["funeral 14:00", "delay asr 16:30", "funeral 14:00", "funeral 15:00"]
    answers = simulate(only: [], () => tasks.map(asked, line => run_command(line)))
    expect answers.all(answer => answer.exit_code == 0)
    after = plan()
    expect ["14:00  FUNERAL", "15:00  FUNERAL", "16:30  ASR"].all(line => after.count(line) == 1)
  })
}

test "Ramadan's gatherings and rules wait for staff to confirm it" {
  with_example(() => {
    start_at("18:00")
    expect not plan().contains("TARAWEEH") and not plan().contains("iftar")
    accept("ramadan 2027-03-02")
    restart(:power_cut, and_then: 0s)
    after = plan()
    (tonight, some(tomorrow)) = after.cut_text("2 March 2027, in Ramadan") else panic("no heading")
    expect tonight.contains("20:00  TARAWEEH") and tonight.contains("21:35  lights off")
    expect not tonight.contains("iftar") and tonight.contains("the eve of Ramadan")
    expect tomorrow.contains("17:20  ventilation on")
    expect plan_for("2027-03-02").contains("18:03  announce iftar")
  })
}

test "confirming Shawwal drops that night's taraweeh, and chooses the day of Eid" {
  with_example(() => {
    start_at("2027-03-08T19:00")
    accept("ramadan 2027-02-08")
    expect plan().contains("TARAWEEH") and not plan().contains("EID")
    accept("shawwal 2027-03-09")
    expect not plan().contains("TARAWEEH") and plan().contains("08:00  EID")
    expect not plan_for("2027-03-10").contains("EID")
  })
}

test "news of the moon during taraweeh leaves it lit and protected" {
  with_example(() => {
    start_at("2027-03-08T20:45")
    accept("ramadan 2027-02-08")
    after = run_command("shawwal 2027-03-09").stdout
    expect after.contains("TARAWEEH began at 20:15") and after.contains("21:50  lights off")
  })
}

test "news of the moon spares taraweeh from the first minute of its quiet time" {
  with_example(() => {
    (clock, is_kept) = each(("20:12", false), ("20:13", true))
    start_at("2027-03-08T{clock}")
    accept("ramadan 2027-02-08")
    expect run_command("shawwal 2027-03-09").stdout.contains("20:15  TARAWEEH") == is_kept
  })
}

test "a prayer is under way for a reload from its quiet time before to its quiet time after" {
  with_example(() => {
    (clock, exit_code) = each(("12:57", 0), ("12:58", 1), ("13:12", 1), ("13:13", 0))
    edit_file("rules.json", `"after": 20`, `"after": 0`)
    edit_file("rules.json", `"after": 10`, `"after": 0`)
    start_at(clock)
    write_with_every_column("date,dhuhr\n2027-03-01,13:30\n2027-03-02,\n")
    expect run_command("reload").exit_code == exit_code
  })
}

test "next month's timetable doesn't put the lights out on people who are leaving" {
  with_example(() => {
    start_at("19:50")
    write_with_every_column("date,isha\n2027-03-02,\n2027-04-01,21:00\n")
    expect run_command("reload")
      == refused("isha still needs lights, and the new timetable moves or removes it")
    wait(1s)
    expect times_run("relay 1 off") == 0
    expect watch_until("20:05") == ["19:55 relay 2 off", "20:05 relay 1 off"]
    accept("reload")
  })
}

test "a timetable that's loaded early doesn't put the lights out on people who are gathering" {
  with_example(() => {
    reason = "the new timetable has no row for 2027-03-03, whose isha starts within 24 hours"
    start_at("2027-03-03T19:20")
    rows = samples.example_timetable.utf8_lossy()
    write_file("times.csv", rows.lines().filter(row => row >= "2027-03-04").join("\n"))
    expect run_command("reload") == refused(reason)
    if each(false, true) {
      restart(:power_cut, and_then: 0s)
      expect plan().starts_with("Warning: running on the previous timetable: {reason}\n")
    }

    expect watch_until("2027-03-03T20:10").filter(line => line.ends_with("off"))
      == ["19:55 relay 2 off", "20:05 relay 1 off"]
    accept("reload")
  })
}

test "a row is needed from 24 hours before its gathering's start, as staff last gave it" {
  with_example(() => {
    (clock, exit_code) = each(("02T00:29", 0), ("02T00:30", 1), ("03T00:10", 1), ("03T01:05", 0))
    write_file("times.csv", "date,isha\n2027-03-02,19:30\n")
    start_at("2027-03-01T09:00")
    accept("delay isha 24:30 --date 2027-03-02")
    accept("funeral 14:00 --date 2027-03-02")  // This needs no row.
    scenes.set_clock("2027-03-{clock}")
    write_file("times.csv", "date,isha\n2027-03-03,19:30\n")
    expect run_command("reload").exit_code == exit_code
  })
}

// Writes the example's timetable without these columns.
fn drop_columns(names: [Str]) {
  example = samples.example_timetable.utf8_lossy()
  rows = example.lines().map(row => row.split(',').map(cell => "{cell}"))
  var text = ""
  for row in rows {
    var kept = List<Text>()
    for i, cell in row {
      if not names.has(rows[0][i]) { kept.push(cell) }
    }

    text.add("{kept.join(",")}\n")
  }

  write_file("times.csv", text)
}

fn no_column(name: Str, date: Str) -> Text {
  "the new timetable has no column for {name}, which is still to come on {date} "
    + "(the column can be kept with empty cells)"
}

test "a timetable that has lost its isha column doesn't take tonight's isha with it" {
  with_example(() => {
    reason = no_column("isha", "2027-03-03")
    start_at("2027-03-03T14:00")
    accept("delay isha 20:00")
    drop_columns(["isha"])
    expect run_command("reload") == refused(reason)
    expect plan().contains("20:00  ISHA")
    restart(:cleanly, and_then: 2m)
    expect plan().starts_with("Warning: running on the previous timetable: {reason}\n")
    expect plan().contains("20:00  ISHA")

    drop_columns(["jumuah"])
    expect run_command("reload") == refused(no_column("jumuah", "2027-03-05"))

    drop_columns(["isha"])
    rows = text_of("times.csv")
    write_file("times.csv", rows.replace("\n", ",\n").replace("taraweeh,", "taraweeh,isha"))
    accept("reload")
    expect not plan().contains("ISHA")
  })
}

test "a column is needed only in its season, and a funeral from staff needs none" {
  with_example(() => {
    start_at("2027-03-03T14:00")
    accept("funeral 15:00")
    drop_columns(["eid", "taraweeh"])
    if each(false, true) {
      accept("ramadan 2027-02-08")
      expect run_command("reload") == refused(no_column("taraweeh", "2027-03-03"))
    } else {
      expect run_command("reload").stdout.contains("15:00  FUNERAL-1")
    }
  })
}

test "a column isn't needed once its last gathering is over" {
  with_example(() => {
    start_at("2027-03-06T14:00")
    drop_columns(["jumuah"])
    accept("reload")
  })
}

test "a column is needed until the time that staff last gave, however far ahead that is" {
  with_example(() => {
    name = each("asr", "funeral")
    write_file("times.csv", "date,{name}\n2029-12-01,14:00\n")
    start_at("09:00")
    accept("delay {name} 16:00 --date 2029-12-01")
    if each(false, true) { scenes.set_clock("2029-12-01T15:00") }
    write_file("times.csv", "date\n2029-12-01\n")
    expect run_command("reload") == refused(no_column(name, "2029-12-01"))
  })
}

test "emptying a prayer's cell calls it off, though people may be gathering" {
  with_example(() => {
    start_at("2027-03-03T19:20")
    edit_file("times.csv", "17:52,19:30", "17:52,")
    accept("reload")
    wait(1s)
    expect commands_run() == ["relay 1 on", "relay 2 on", "relay 1 off", "relay 2 off"]
  })
}

test "a timetable that catches up with a delay is taken up during that prayer" {
  with_example(() => {
    start_at("19:59")
    accept("delay isha 20:00")
    write_with_every_column("date,isha\n2027-03-01,20:00\n2027-03-02,\n")
    expect run_command("reload").stdout.contains("20:00  ISHA")
  })
}

test "a new timetable is taken up, and repeats nothing that was announced" {
  with_example(() => {
    scenes.set_clock("12:56")
    daemon = start_command(scenes.serve_line)
    wait(1s)
    accept("delay asr 16:40")
    write_with_every_column("date,dhuhr,asr\n2027-03-01,13:05,16:20\n2027-03-02,,\n")
    if each(true, false) { daemon.signal(:hup) } else { accept("reload") }

    wait(1s)
    expect plan().contains("13:05  DHUHR") and plan().contains("16:40  ASR")
    wait(8m)
    expect times_run(phones) == 1
  })
}

test "a timetable that's wrong, or drops a prayer that's under way, leaves the old one in force" {
  with_example(() => {
    start_at("13:05")
    before = plan()
    write_file("times.csv", "dhuhr\n")
    expect run_command("reload") == refused("times.csv: there's no column named date")
    write_file("times.csv", "date,dhuhr\n2027-03-02,13:00\n")
    expect run_command("reload")
      == refused("dhuhr is under way, and the new timetable moves or removes it")
    expect plan() == before
  })
}

// Each is a count of minutes after the midnight that begins 2 March, in UTC.
type NearMidnight = Int where -60 <= it <= 60
type OnFirstDate = Int where -720 <= it <= 120
type OnSecondDate = Int where 0 <= it <= 840

// A new time is written for the first date, as in 24:20, or for the second, as in 00:20.
type Asked = cancel | delay(is_written_for_first: Bool)

test "a request with no date never passes over the nearest funeral of that name" (
  minute: NearMidnight,
  first: OnFirstDate,
  second: OnSecondDate,
  asked: Asked,
) {
  midnight = samples.at("00:00") + 24h
  now = midnight + 1m * minute
  dates = [samples.today, time.date(midnight)]
  starts = [midnight + 1m * first, midnight + 1m * second]
  example = rules.Rules.parse(samples.example_rules)
  timetable = Timetable.parse("date\n", example, example.zone())
  var mosque = Mosque { rules: example, zone: example.zone(), timetable }
  for i, date in dates {
    _ = mosque.entries.add_funeral(example.zone(), date, starts[i])
  }

  // If it isn't refused, this is the one that the README says is meant.
  usual = match asked {
    :cancel => if minute < 0 { 0 } else { 1 }
    :delay(is_written_for_first) => if minute < 0 or is_written_for_first { 0 } else { 1 }
  }

  // A funeral is protected until 15 minutes after its start.
  away = [(first - minute).abs(), (second - minute).abs()]
  other = 1 - usual
  is_passed_over = away[other] < away[usual] and now < starts[other] + 15m
  expected: List<Date> = if is_passed_over { [] } else { [dates[usual]] }
  expect dates_changed(mosque, asked, usual, none, now) == expected
  for i, date in dates { expect dates_changed(mosque, asked, i, date, now) == [date] }
}

// Asks about funeral-1, and lists the dates on which it then differs. A delay is until 14:30 on the
// second date, which is 38:30 on the first.
fn dates_changed(mosque: Mosque, asked: Asked, day: Int, date: Date?, now: Moment) -> List<Date> {
  clock = ClockTime { hour: if day == 0 { 38 } else { 14 }, minute: 30 }
  change = match asked {
    :cancel => cancel_funeral(mosque, Cancel { funeral: "funeral-1", date }, now)
    :delay(_) => delay(mosque, Delay { gathering: "funeral-1", time: clock, date }, now)
  } catch _ {
    return []
  }

  after = Mosque { ..mosque, entries: change.entries }
  mosque.entries.funerals.keys()
    .filter(each => gatherings.on_date(after, each) != gatherings.on_date(mosque, each))
}

test "a missing row is named before a missing column" {
  with_example(() => {
    start_at("2027-03-03T14:00")
    drop_columns(["isha"])
    edit_file("times.csv", "2027-03-03,05:40,,13:00,,16:15,17:52,20:00\n", "")
    expect run_command("reload")
      == refused("the new timetable has no row for 2027-03-03, whose asr starts within 24 hours")
    drop_columns(["isha"])
    expect run_command("reload") == refused(no_column("isha", "2027-03-03"))
  })
}

test "a funeral can be canceled twice, and can't then be delayed" {
  with_example(() => {
    start_at("2027-03-03T14:00")
    accept("funeral 15:00")
    for _ in 0..2 {
      expect accept("cancel funeral-1") == ["funeral-1 on 2027-03-03 is canceled"]
    }

    expect run_command("delay funeral-1 15:30")
      == refused("there's no funeral-1 on 2027-03-03, which has fajr, dhuhr, asr, maghrib, isha")
  })
}

test "once a reload has left two prayers out of order, a delay is judged by its own prayer" {
  with_example(() => {
    start_at("2027-03-03T14:00")
    accept("delay maghrib 19:30")
    edit_file("times.csv", "17:52,19:30", "17:52,19:15")
    accept("reload")
    accept("delay asr 16:30")
    expect run_command("delay maghrib 19:20")
      == refused("maghrib can't be after isha, which is at 19:15")
    accept("delay maghrib 19:15")
  })
}

test "an undone delay hides a later correction of its cell, until staff give the new time" {
  with_example(() => {
    start_at("2027-03-03T14:00")
    accept("delay isha 20:00")
    accept("delay isha 19:30")
    edit_file("times.csv", "17:52,19:30", "17:52,20:30")
    accept("reload")
    expect plan().contains("19:30  ISHA, protected") and not plan().contains("moved from")
    expect run_command("delay isha 19:45")
      == refused("isha can't be earlier than the timetable's 20:30")
    accept("delay isha 20:30")
    expect plan().contains("20:30  ISHA, moved from 19:30")
  })
}

test "correcting Ramadan drops Eid, until Shawwal is confirmed again" {
  with_example(() => {
    start_at("2027-03-03T14:00")
    accept("ramadan 2027-02-08")
    accept("shawwal 2027-03-09")
    accept("ramadan 2027-02-09")
    expect plan_for("2027-03-09").starts_with("Tuesday 9 March 2027, in Ramadan\n")
    expect not plan_for("2027-03-09").contains("EID")
    expect run_command("shawwal 2027-03-08")
      == refused("no confirmed Ramadan begins 28 to 30 days before 2027-03-08")
    accept("shawwal 2027-03-10")
    expect plan_for("2027-03-10").contains("08:00  EID")
  })
}
