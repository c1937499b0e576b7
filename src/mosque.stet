// All that the mosque has decided: the two files that it approved, and what its staff have entered.
import io
import system
import time { Date }
import zone { Zone }
import ./entries { Entries }
import ./periods { Period }
import ./problems { Problem }
import ./rules { Rules }
import ./timetable { Timetable }

pub data Mosque { rules: Rules, zone: Zone, timetable: Timetable, entries: Entries = Entries() }

pub fn Mosque.date_at(self, moment: Moment) -> Date { @zone.to_local(moment).date }

pub fn Mosque.clock(self, moment: Moment) -> Text { @zone.format("%H:%M", moment) }

// As it would be entered for `date`, so ten past the next midnight is 24:10.
pub fn Mosque.clock_on(self, date: Date, moment: Moment) -> Text {
  wall = @zone.to_local(moment)
  hour = wall.time.hour + 24 * time.days_between(date, wall.date)
  "{hour.zero_pad(2)}:{wall.time.minute.zero_pad(2)}"
}

pub fn Mosque.whole_day(self, date: Date) -> Period {
  next = date.plus_days(1) else fail Problem("that day ends after the year 9999")
  Period { from: @zone.start_of_day(date), to: @zone.start_of_day(next) }
}

pub fn Mosque.load(rules_file: Path, timetable_file: Path) -> Mosque {
  (approved, local) = read_rules(rules_file)
  Mosque {
    timetable: read_timetable(timetable_file, approved, local),
    rules: approved,
    zone: local,
  }
}

pub fn read_rules(file: Path) -> (Rules, Zone) {
  approved = Rules.parse(io.read(file)) catch Problem(problem) { fail problem.in_file(file) }

  // The system's zones are kept up to date, unlike the copy that's built in.
  local = zone.parse_tzif(system.time_zone_named(approved.time_zone)) else approved.zone()
  (approved, local)
}

pub fn read_timetable(file: Path, approved: Rules, local: Zone) -> Timetable {
  Timetable.parse(io.read_text(file), approved, local) catch Problem(problem) {
    fail problem.in_file(file)
  }
}
