import server/scenarios { run_command, write_file }
import ./scenes { accept, refused, with_example }

test "preview says which file is wrong" with scenarios {
  with_example(() => {
    accept("preview rules.json times.csv")
    expect run_command("preview x times.csv") == refused(`"x": no such file or folder`)
    write_file("times.csv", "fajr\n")
    expect run_command("preview rules.json times.csv")
      == refused("times.csv: there's no column named date")
  })
}

test "preview prints a day, with a held announcement and joined runs" with scenarios {
  with_example(() => {
    write_file("times.csv", "date,maghrib,isha\n2027-06-21,23:20,23:36\n")
    expect run_command("preview rules.json times.csv --date 2027-06-21").stdout == """
      Monday 21 June 2027
        22:50  lights on
        23:10  ventilation on
        23:15  announce silence-phones for maghrib
        23:20  MAGHRIB, protected 23:18 to 23:33
        23:33  announce silence-phones for isha, held from 23:31
        23:36  ISHA, protected 23:34 to 23:54
        23:56  announce leave-quietly for isha

      """
    expect run_command("preview rules.json times.csv --date 2027-06-22").stdout == """
      Tuesday 22 June 2027
        The timetable has no row for this date.
        00:00  lights still on
        00:00  ventilation still on
        00:01  ventilation off
        00:11  lights off

      """
  })
}

test "preview shows an announcement that has no room" with scenarios {
  with_example(() => {
    write_file("times.csv", "date,maghrib,isha\n2027-03-01,18:00,18:10\n")
    expect run_command("preview rules.json times.csv").stdout
      .contains("18:05  (silence-phones for isha is skipped, since a prayer is protected)")
  })
}
