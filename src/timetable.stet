// The mosque's approved timetable: a CSV file with a row for each date, and a column for each
// gathering. Nothing is worked out from the sun, and no time is carried over from another day.
import csv
import io
import json { Json }
import time { Date }
import zone { Zone }
import ./clock_time { ClockTime, is_near }
import ./prayer_order { comes_before, must_precede, prayers }
import ./problems { Problem }
import ./rules { Rules }

pub type Timetable {
  // The file, as it was when it was read.
  pub readonly text: Text,
  // The names in its header, including those whose cells are all empty.
  pub readonly columns: List<Text>,
  // When each gathering starts, by its date and then its name.
  pub readonly days: Map<Date, Map<Text, Moment>>,
}
  claim every date, starts in @days {
    every _, start in starts { is_near(date, start) }
  }
  claim every _, starts in @days { is_in_order(starts) }

spec fn is_in_order(starts: Map<Text, Moment>) -> Bool {
  every earlier, first in starts {
    every later, second in starts {
      if comes_before(earlier, later) { first <= second }
    }
  }
}

pub fn Timetable.start(self, date: Date, name: Str) -> Moment? {
  // No time is borrowed from another date or another gathering.
  claim result == if @days.get(date) is some(starts) { starts.get(name) } else { none }

  (try @days.get(date)).get(name)
}

pub fn Timetable.parse(text: Str, rules: Rules, local: Zone) -> Timetable {
  claim if succeeds { result.text == text }

  var reader = csv.named_reader(text, ',') catch e { fail Problem("{e}") }
  if not reader.names.has("date") { fail Problem("there's no column named date") }
  for name in reader.names {
    if name != "date" and not rules.gatherings.has(name) {
      fail Problem("the column \"{name}\" isn't one of the gatherings in the rules")
    }
  }

  var days = Map<Date, Map<Text, Moment>>()
  while (reader.next() catch e { fail Problem("{e}") }) {
    if reader.row.all(cell => cell.is_blank()) { continue }
    (date, starts) = parse_row(reader, local) catch problem {
      fail Problem("line {reader.line}: {problem.message}")
    }

    if days.has(date) { fail Problem("line {reader.line}: {date} is listed twice") }
    days[date] = starts
  }

  Timetable { text, columns: reader.names, days }
}

fn parse_row(reader: csv.Reader, local: Zone) -> (Date, Map<Text, Moment>) {
  claim if succeeds {
    every _, start in result.1 { is_near(result.0, start) }
  }

  claim if succeeds { is_in_order(result.1) }

  written = (reader.get("date") else panic("the header was checked")).trim()
  date = Date.parse(written) else fail Problem("\"{written}\" isn't a date, such as 2027-03-01")
  var starts = Map<Text, Moment>()
  for column, name in reader.names {
    cell = reader.row[column].trim()
    if name == "date" or cell.is_empty() { continue }
    start = ClockTime.read(cell) else fail Problem("{name} {ClockTime.misfit}")
    starts[name] = start.on(date, local)
  }

  check_order(starts)
  (date, starts)
}

// This catches a 12-hour clock, and an isha after midnight that would be taken as a day too early.
fn check_order(starts: Map<Text, Moment>) {
  claim succeeds == is_in_order(starts)

  for later in prayers {
    start = starts.get(later) else continue
    for earlier in reverse prayers {
      if starts.get(earlier) is some(other) and start < other and must_precede(earlier, later) {
        fail Problem("{later} is before {earlier} (1 pm is 13:00, and midnight is 24:00)")
      }
    }
  }
}

// The daemon's copy of the timetable in force. It has the times as they were written, since the
// next start may have other rules or another time zone.
data Saved { text: Text }

Saved is Json { is_saved = true }

pub fn Timetable.save(self, file: Path) {
  claim if succeeds {
    any io.save(_, bytes, durable) returned _ {
      durable and json.spells(bytes, Saved { text: @text })
    }
  }

  io.save(file, json.encode(Saved { text: @text }))
}

// Returns none if no timetable was saved, or if it no longer fits the rules.
pub fn Timetable.load_saved(file: Path, rules: Rules, local: Zone) -> Timetable? {
  // What was saved is read back whole, and a file that can't be read doesn't count as missing.
  claim every io.read(_) returned bytes {
    every written: Saved {
      if json.spells(bytes, written) and Timetable.parse(written.text, rules, local) returns same {
        succeeds and result is some(loaded) and identical(loaded, same)
      }
    }
  }

  claim every io.read(_) failed problem { problem.reason is :missing or fails }

  encoded = io.read(file) catch io.Error { reason: :missing, .. } { return none }
  saved = json.decode_strict<Saved>(encoded) catch e { fail Problem("{e}").in_file(file) }
  Timetable.parse(saved.text, rules, local) catch _ { return none }
}
