// The mosque's approved timetable: a CSV file with a row for each date, and a column for each
// gathering. Nothing is worked out from the sun, and no time is carried over from another day.
import csv
import time { Date }
import zone { Zone }
import ./clock_time { ClockTime, is_near }
import ./problems { Problem }
import ./rules { Rules }

const daily_prayers: List<Text> = ["fajr", "dhuhr", "asr", "maghrib", "isha"]

// When each gathering starts, by its date and then its name.
pub type Timetable { pub readonly days: Map<Date, Map<Text, Moment>> }
  claim every date, starts in @days {
    every _, start in starts { is_near(date, start) }
  }

pub fn Timetable.start(self, date: Date, name: Str) -> Moment? {
  // No time is borrowed from another date or another gathering.
  claim result == if @days.get(date) is some(starts) { starts.get(name) } else { none }

  (try @days.get(date)).get(name)
}

pub fn Timetable.parse(text: Str, rules: Rules, local: Zone) -> Timetable {
  var reader = csv.named_reader(text, ',') catch e { fail Problem("{e}") }
  if not reader.names.has("date") { fail Problem("there's no column named date") }
  for name in reader.names {
    if name != "date" and not rules.gatherings.has(name) {
      fail Problem("the column \"{name}\" isn't one of the gatherings in the rules")
    }
  }

  var days = Map<Date, Map<Text, Moment>>()
  while (reader.next() catch e { fail Problem("{e}") }) {
    if reader.row.all(cell => cell.is_blank()) { continue }
    (date, starts) = parse_row(reader, local) catch problem {
      fail Problem("line {reader.line}: {problem.message}")
    }

    if days.has(date) { fail Problem("line {reader.line}: {date} is listed twice") }
    days[date] = starts
  }

  Timetable { days }
}

fn parse_row(reader: csv.Reader, local: Zone) -> (Date, Map<Text, Moment>) {
  claim if succeeds {
    every _, start in result.1 { is_near(result.0, start) }
  }

  written = (reader.get("date") else panic("the header was checked")).trim()
  date = Date.parse(written) else fail Problem("\"{written}\" isn't a date, such as 2027-03-01")
  var starts = Map<Text, Moment>()
  for column, name in reader.names {
    cell = reader.row[column].trim()
    if name == "date" or cell.is_empty() { continue }
    start = ClockTime.read(cell) else fail Problem("{name} {ClockTime.misfit}")
    starts[name] = start.on(date, local)
  }

  check_order(starts)
  (date, starts)
}

// This catches a 12-hour clock, and an isha after midnight that would be taken as a day too early.
fn check_order(starts: Map<Text, Moment>) {
  listed = daily_prayers.filter(name => starts.has(name))
  for i in 1..listed.size {
    if starts[listed[i]] < starts[listed[i - 1]] {
      fail Problem("{listed[i]} is before {listed[i - 1]} (1 pm is 13:00, and midnight is 24:00)")
    }
  }
}
