// A time as the mosque writes it.
import time { Date, TimeOfDay }
import zone { LocalTime, Zone }
import ./problems { Problem }

// Hours from 24 on are after the following midnight, so a late isha stays with its own evening.
pub data ClockTime { hour: Hour, minute: Minute }

pub type Hour = Int where 0 <= it < 48
pub type Minute = Int where 0 <= it < 60

pub ClockTime is Shown {
  fn text(self) -> Text { "{@hour.zero_pad(2)}:{@minute.zero_pad(2)}" }
}

pub ClockTime is FromText {
  misfit = "must be a 24-hour time, such as 06:15 or 19:30"

  // Both digits of the hour are required, since 1:30 is probably from a 12-hour clock.
  fn read(text: Str) -> ClockTime? {
    (hour, some(minute)) = text.cut(':') else return none
    if hour.size != 2 or minute.size != 2 { return none }
    ClockTime {
      hour: try Hour.of(try hour.parse_digits(10)),
      minute: try Minute.of(try minute.parse_digits(10)),
    }
  }
}

// Whether a time that's written for `date` could mean `moment`, in a zone within a day of UTC. A
// plan only reads the dates around it, so it would miss a gathering that was any further away.
pub fn is_near(date: Date, moment: Moment) -> Bool {
  date.start_of_day() - 24h <= moment < date.start_of_day() + 72h
}

// Whether following could put a gathering of `date` at `moment`. Its prayer, a funeral and the gap
// after each can add up to a day apiece.
pub fn is_within_following(date: Date, moment: Moment) -> Bool {
  date.start_of_day() - 24h <= moment < date.start_of_day() + 168h
}

// If the clocks go back and show this time twice, it means the first.
pub fn ClockTime.on(self, date: Date, local: Zone) -> Moment {
  claim if succeeds { is_near(date, result) }

  midnight = LocalTime { date, time: TimeOfDay { hour: 0, minute: 0, second: 0, ms: 0 } }
  wall = midnight.plus(1h * @hour + 1m * @minute) else fail Problem("that's after the year 9999")
  found = match local.to_moment(wall) {
    :unique(moment) | :ambiguous(moment, _) => moment
    :skipped(_, _) => fail Problem("the clocks go forward past {self} on {date}")
  }

  if not is_near(date, found) { fail Problem("the time zone is more than a day from UTC") }
  found
}

// What the mosque's clocks show at some moment, which outlasts a change of time zone. `is_repeat`
// means that they've gone back, and are showing it again. Staff can't enter such a time, but a
// follower can have one.
pub data Reading { shown: LocalTime, is_repeat: Bool }

pub fn Reading.new(local: Zone, moment: Moment) -> Reading {
  shown = local.to_local(moment)
  Reading { shown, is_repeat: local.to_moment(shown) is :ambiguous(_, again) and moment >= again }
}

// If this zone's clocks ever show this time, they show it at `moment`, and that's the first time
// unless it's a repeat. The zone library says nothing of the calendar's first and last years.
pub spec fn Reading.may_mean(self, local: Zone, moment: Moment) -> Bool {
  opaque
  every other: Moment {
    if 0 < @shown.date.year < 9999 and local.shows(other, @shown) {
      local.shows(moment, @shown) and (@is_repeat or moment <= other)
    }
  }
}

// If the clocks skip this time, it means the first that they show afterwards.
pub fn Reading.moment_in(self, local: Zone) -> Moment {
  claim @may_mean(local, result)

  match local.to_moment(@shown) {
    :unique(moment) => moment
    :ambiguous(first, again) => if @is_repeat { again } else { first }
    :skipped(before, _) => local.next_change(before) else panic("the clocks are about to change")
  }
}
