import server/scenarios { run_command, set_disk_fault, wait, write_file }
import ./scenes {
  accept, commands_run, edit_file, phones, plan, refused, restart, start_again, start_at, stop,
  text_of, times_run, watch_until, with_example, write_with_every_column,
}

with scenarios

test "a delay moves the commands that are still to come" {
  with_example(() => {
    start_at("12:20")
    expect run_command("delay dhuhr 13:10").stdout
      .starts_with("dhuhr on 2027-03-01 is now at 13:10\n")
    expect watch_until("13:45")
      == ["13:00 relay 2 on", "13:05 {phones}", "13:30 relay 2 off", "13:40 relay 1 off"]
  })
}

test "a long delay at the last minute repeats nothing, and leaves nobody in the dark" {
  with_example(() => {
    start_at("12:56")
    expect commands_run() == ["relay 1 on", "relay 2 on", phones]
    accept("delay dhuhr 13:10")
    expect run_command("delay dhuhr 14:30").stdout
      .contains("14:25  (silence-phones for dhuhr was already made)")
    restart(:power_cut)
    expect commands_run()[3..] == ["relay 1 on", "relay 2 on"]
    expect watch_until("14:55") == ["14:50 relay 2 off"]
  })
}

test "a prayer that's delayed onto another's announcement is protected from it" {
  with_example(() => {
    start_at("19:15")
    accept("delay maghrib 19:20")
    wait(1s)
    expect times_run(phones) == 1  // This one is maghrib's. Isha's would be at 19:25.
    expect watch_until("19:45").is_empty()
  })
}

test "a delay that makes no sense, or can't be saved, changes nothing" {
  with_example(() => {
    start_at("14:00")
    before = plan()
    expect run_command("delay isha 19:29")
      == refused("isha can't be earlier than the timetable's 19:30")
    expect run_command("delay isha 07:45")
      == refused("07:45 on 2027-03-01 has passed (1 pm is 13:00, and midnight is 24:00)")
    expect run_command("delay jumuah 15:00")
      == refused("there's no jumuah on 2027-03-01, which has fajr, dhuhr, asr, maghrib, isha")
    expect run_command("delay isha 20:00 --date 2027-04-01")
      == refused("there's no isha on 2027-04-01, which has nothing")
    expect run_command("delay isha 8pm").exit_code == 2
    set_disk_fault(:full)
    expect run_command("delay isha 20:00").stderr.contains("couldn't be saved")
    set_disk_fault(:ok)
    expect plan() == before
  })
}

test "a delay on a 12-hour clock doesn't leave the real fajr dark" {
  with_example(() => {
    start_at("2027-03-03T05:00")
    expect run_command("delay fajr 17:40")
      == refused("fajr can't be after dhuhr, which is at 13:00")
    expect plan().contains("05:40  FAJR, protected")
    expect commands_run() == ["relay 1 on", "relay 2 off"]
    expect watch_until("2027-03-03T05:40") == ["05:30 relay 2 on", "05:35 {phones}"]
  })
}

test "a delay may join another prayer but not pass it, by the times in force" {
  with_example(() => {
    start_at("2027-03-03T05:00")
    accept("delay maghrib 19:30")
    expect run_command("delay maghrib 19:31")
      == refused("maghrib can't be after isha, which is at 19:30")
    accept("delay isha 20:00")
    accept("delay maghrib 19:31")
    expect run_command("delay isha 19:30")
      == refused("isha can't be before maghrib, which is at 19:31")
  })
}

test "a delay that was saved out of order stands" {
  with_example(() => {
    start_at("05:00")
    accept("delay fajr 06:40")
    stop(:cleanly)
    saved = text_of("state/entries.json")
    write_file("state/entries.json", saved.replace("T06:40", "T17:40"))
    start_again(and_then: 0s)
    expect run_command("reload").stdout.contains("17:40  FAJR")
    expect run_command("delay isha 20:00").stdout.contains("17:40  FAJR")
    expect run_command("delay fajr 05:45").stdout.contains("05:45  FAJR")
  })
}

test "going back to the timetable's time undoes a delay" {
  with_example(() => {
    start_at("14:00")
    before = plan()
    accept("delay isha 20:00")
    expect plan() != before
    accept("delay isha 19:30")
    expect plan() == before
  })
}

test "a time from staff stands when the timetable changes, even if it was the timetable's own" {
  with_example(() => {
    start_at("14:00")
    expect run_command("delay isha 19:30").stdout.starts_with("isha on 2027-03-01 is now at 19:30")
    write_with_every_column("date,isha\n2027-03-01,19:15\n2027-03-02,\n")
    expect run_command("reload").stdout.contains("19:30  ISHA")
  })
}

test "whatever fails, a delay that was accepted is kept" {
  with_example(() => {
    start_at("14:00")
    answer = simulate(() => run_command("delay isha 20:00"))
    restart(:power_cut, and_then: 0s)
    after = plan()
    expect after.contains("20:00  ISHA")
      or (answer.exit_code != 0 and after.contains("19:30  ISHA"))
  })
}

test "once a reload has left two prayers out of order, a delay is judged by its own prayer" {
  with_example(() => {
    start_at("2027-03-03T14:00")
    accept("delay maghrib 19:30")
    edit_file("times.csv", "17:52,19:30", "17:52,19:15")
    accept("reload")
    accept("delay asr 16:30")
    expect run_command("delay maghrib 19:20")
      == refused("maghrib can't be after isha, which is at 19:15")
    accept("delay maghrib 19:15")
  })
}

test "an undone delay hides a later correction of its cell, until staff give the new time" {
  with_example(() => {
    start_at("2027-03-03T14:00")
    accept("delay isha 20:00")
    accept("delay isha 19:30")
    edit_file("times.csv", "17:52,19:30", "17:52,20:30")
    accept("reload")
    expect plan().contains("19:30  ISHA, protected") and not plan().contains("moved from")
    expect run_command("delay isha 19:45")
      == refused("isha can't be earlier than the timetable's 20:30")
    accept("delay isha 20:30")
    expect plan().contains("20:30  ISHA, moved from 19:30")
  })
}
