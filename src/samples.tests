// The example's files, and values for the tests of planning, which are all on one day, in UTC.
import time { Date }
import ./gatherings { Gathering, Id }
import ./periods { Period }
import ./rules { Timing }

pub const example_rules: [u8] = embed "../example/rules.json"
pub const example_timetable: [u8] = embed "../example/timetable.csv"

pub const today = Date { year: 2027, month: 3, day: 1 }

pub fn at(clock: Str) -> Moment {
  time.parse("{today}T{clock}:00Z") else panic("that's a time")
}

pub fn between(from: Str, to: Str) -> Period { Period { from: at(from), to: at(to) } }

// It lasts ten minutes, and is protected from two minutes before until three minutes after.
pub fn prayer(name: Str, start: Str) -> Gathering {
  timing = Timing { lasts: 10, quiet_before: 2, quiet_after: 3 }
  Gathering {
    id: Id { date: today, name },
    kind: name,
    timing,
    start: at(start),
    seasons: [:all_year],
  }
}
