// Decides whether a change that staff ask for makes sense, and what it does to their entries.
import time { Date }
import ./clock_time { ClockTime }
import ./entries { Entries, Move }
import ./gatherings { Gathering }
import ./mosque { Mosque }
import ./problems { Problem }
import ./requests { Delay }

// The entries as they'll be once they're saved, and a sentence that says what changed.
pub data Change { entries: Entries, summary: Text }

pub fn delay(mosque: Mosque, request: Delay, now: Moment) -> Change {
  (date, start) = upcoming(mosque, request.time, request.date, now)
  name = request.gathering
  gathering = find(mosque, date, name)
  if mosque.timetable.start(date, name) is some(approved) and start < approved {
    fail Problem("{name} can't be earlier than the timetable's {mosque.clock(approved)}")
  }

  var changed = mosque.entries
  if start != gathering.start {
    move = Move { from: gathering.start, to: start, entered: now }
    changed.moves.get_or_insert(gathering.id, []).push(move)
  }

  Change { entries: changed, summary: "{name} on {date} is now at {request.time}" }
}

// With no date, a time is today's. But just after midnight, 24:10 still belongs to last evening.
fn upcoming(mosque: Mosque, clock: ClockTime, given: Date?, now: Moment) -> (Date, Moment) {
  wall = mosque.zone.to_local(now)
  is_last_evening = (clock.hour, clock.minute) >= (wall.time.hour + 24, wall.time.minute)
  date = given
    else if is_last_evening {
      wall.date.plus_days(-1) else panic("the clock is past the year 0")
    } else {
      wall.date
    }

  moment = clock.on(date, mosque.zone)
  if moment < now.round_down(1m) {
    fail Problem("{clock} on {date} has passed (1 pm is 13:00, and midnight is 24:00)")
  }

  (date, moment)
}

fn find(mosque: Mosque, date: Date, name: Str) -> Gathering {
  all = gatherings.on_date(mosque, date)
  all.first_where(gathering => gathering.id.name == name) else {
    names = if all.is_empty() { "nothing" } else { all.map(each => each.id.name).join(", ") }
    fail Problem("there's no {name} on {date}, which has {names}")
  }
}
