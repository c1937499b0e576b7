import ./samples { example_rules }

fn parsed(text: Str) -> Timetable {
  example = Rules.parse(example_rules)
  Timetable.parse(text, example, example.zone())
}

// Lists the starts in UTC.
fn starts(text: Str) -> List<Text> {
  parsed(text).days.values().flat_map(day => {
    day.map((name, start) => "{name} {zone.format("%F %R", start)}")
  })
}

fn refusal(text: Str) -> Text {
  _ = parsed(text) catch problem { return problem.message }
  "accepted"
}

test "a spreadsheet's export is read, and an empty cell is no gathering" {
  expect starts("\u{feff}date,dhuhr,jumuah\r\n2027-03-05,, 12:45\r\n,,\r\n")
    == ["jumuah 2027-03-05 12:45"]
}

test "times follow the mosque's clocks" {
  expect starts("date,fajr\n2027-03-27,05:00\n2027-03-28,06:00\n2027-10-31,01:30")
    == ["fajr 2027-03-27 05:00", "fajr 2027-03-28 05:00", "fajr 2027-10-31 00:30"]
  expect starts("date,isha\n2027-01-31,24:10") == ["isha 2027-02-01 00:10"]
  expect refusal("date,fajr\n2027-03-28,01:30")
    == "line 2: the clocks go forward past 01:30 on 2027-03-28"
}

test "a mistake in the timetable is named, and never guessed at" {
  expect refusal("fajr\n06:00") == "there's no column named date"
  expect refusal("date,zuhr\n") == `the column "zuhr" isn't one of the gatherings in the rules`
  expect refusal("date\n2027-02-30") == `line 2: "2027-02-30" isn't a date, such as 2027-03-01`
  expect refusal("date\n2027-03-01\n2027-03-01") == "line 3: 2027-03-01 is listed twice"
  expect refusal("date,asr\n2027-03-01,{each("4:15", "16.15", "48:00", "16:60", "+1:00")}")
    == "line 2: asr must be a 24-hour time, such as 06:15 or 19:30"
  expect refusal("date,maghrib,isha\n2027-06-21,22:40,00:10")
    == "line 2: isha is before maghrib (1 pm is 13:00, and midnight is 24:00)"
  expect refusal("date,isha\n9999-12-31,24:10") == "line 2: that's after the year 9999"
}

test "a damaged timetable is read or refused, without a panic" (position: u8, damage: Text) {
  var text = "date,fajr,isha\n2027-03-01,06:00,19:30\n"
  text.insert(Int(position) % text.size, damage)
  _ = refusal(text)
}
