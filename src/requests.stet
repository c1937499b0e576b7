// What staff can ask of the daemon. A request and its reply are each one line of JSON.
import json { Json }
import time { Date }
import ./clock_time { ClockTime }

pub type Request =
  | day(Day)
  | delay(Delay)
  | funeral(Funeral)
  | cancel(Cancel)
  | ramadan(MonthStart)
  | shawwal(MonthStart)
  | announce(Announce)
  | reload

// With no date, it's for the next 24 hours.
pub data Day { date: Date? = none }

pub data Delay { gathering: Text, time: ClockTime, date: Date? = none }

pub data Funeral { time: ClockTime? = none, after: Text? = none, date: Date? = none }
  where (time is none) != (after is none), "give either a time or a prayer for it to be after"

pub data Cancel { funeral: Text, date: Date? = none }
pub data MonthStart { date: Date }
pub data Announce { announcement: Text }

pub type Reply = ok(Text) | refused(Text)

Request is Json { tag = :member("request") }
Reply is Json
