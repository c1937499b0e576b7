// Decides whether a change that staff ask for makes sense, and what it does to their entries.
import time { Date }
import ./clock_time { ClockTime }
import ./entries { Entries, Move }
import ./gatherings { Gathering }
import ./months
import ./mosque { Mosque }
import ./periods { Period }
import ./problems { Problem }
import ./requests { Cancel, Delay }
import ./rules
import ./timetable { Timetable }

// The entries as they'll be once they're saved, and a sentence that says what changed.
pub data Change { entries: Entries, summary: Text }

pub fn delay(mosque: Mosque, request: Delay, now: Moment) -> Change {
  (date, start) = upcoming(mosque, request.time, request.date, now)
  name = request.gathering
  gathering = find(mosque, date, name)
  if mosque.timetable.start(date, name) is some(approved) and start < approved {
    fail Problem("{name} can't be earlier than the timetable's {mosque.clock(approved)}")
  }

  // The timetable's own time is recorded too, so that it stands if the timetable changes.
  var changed = mosque.entries
  if gathering.moves.last()?.to != start {
    changed.add_move(gathering.id, Move { from: gathering.start, to: start, entered: now })
  }

  Change { entries: changed, summary: "{name} on {date} is now at {request.time}" }
}

pub fn add_funeral(mosque: Mosque, request: requests.Funeral, now: Moment) -> Change {
  (date, start) = upcoming(mosque, request.time, request.date, now)

  // Two people may enter the same funeral, or one may try again after getting no answer.
  // It may be listed under another date, since 00:10 is also 24:10 on the day before.
  nearby = gatherings.near(mosque, start)
  if nearby.first_where(each => each.kind == rules.funeral and each.start == start) is some(same) {
    hour = request.time.hour + 24 * time.days_between(same.id.date, date)
    listed_at = "{hour.zero_pad(2)}:{request.time.minute.zero_pad(2)}"
    return Change {
      entries: mosque.entries,
      summary: "{same.id.name} on {same.id.date} is already at {listed_at}",
    }
  }

  var changed = mosque.entries
  name = changed.add_funeral(date, start)
  Change { entries: changed, summary: "{name} on {date} is at {request.time}" }
}

pub fn cancel_funeral(mosque: Mosque, request: Cancel, now: Moment) -> Change {
  date = request.date else mosque.date_at(now)
  var changed = mosque.entries
  changed.cancel_funeral(date, request.funeral)
  Change { entries: changed, summary: "{request.funeral} on {date} is canceled" }
}

pub fn confirm_ramadan(mosque: Mosque, first_day: Date, now: Moment) -> Change {
  var changed = mosque.entries
  months.confirm_ramadan(edit changed.ramadans, first_day)
  keep_what_has_begun(edit changed, mosque, now)
  Change { entries: changed, summary: "the first fast of Ramadan is on {first_day}" }
}

pub fn confirm_shawwal(mosque: Mosque, eid: Date, now: Moment) -> Change {
  var changed = mosque.entries
  months.confirm_shawwal(edit changed.ramadans, eid)
  keep_what_has_begun(edit changed, mosque, now)
  Change { entries: changed, summary: "Eid is on {eid}" }
}

// News of the moon can come in the middle of taraweeh, which mustn't then lose its lights.
fn keep_what_has_begun(edit changed: Entries, before: Mosque, now: Moment) {
  for gathering in gatherings.around(before, Period { from: now, to: now }) {
    if gathering.protected().from > now { continue }
    for season in gathering.seasons {
      if not season.has(gathering.id.date, changed.ramadans) {
        changed.kept_seasons.add((gathering.id, season))
      }
    }
  }
}

// Next month's timetable may be put in place of this one's while people are praying.
pub fn check_new_timetable(mosque: Mosque, proposed: Timetable, now: Moment) {
  for gathering in gatherings.around(mosque, Period { from: now, to: now }) {
    id = gathering.id
    is_changed = proposed.start(id.date, id.name) != mosque.timetable.start(id.date, id.name)
    if is_changed and gathering.protected().has(now) {
      fail Problem("{id.name} is under way, and the new timetable moves or removes it")
    }
  }
}

// With no date, a time is today's. But just after midnight, 24:10 still belongs to last evening.
fn upcoming(mosque: Mosque, clock: ClockTime, given: Date?, now: Moment) -> (Date, Moment) {
  wall = mosque.zone.to_local(now)
  is_last_evening = (clock.hour, clock.minute) >= (wall.time.hour + 24, wall.time.minute)
  date = given
    else if is_last_evening {
      wall.date.plus_days(-1) else panic("the clock is past the year 0")
    } else {
      wall.date
    }

  moment = clock.on(date, mosque.zone)
  if moment < now.round_down(1m) {
    fail Problem("{clock} on {date} has passed (1 pm is 13:00, and midnight is 24:00)")
  }

  (date, moment)
}

fn find(mosque: Mosque, date: Date, name: Str) -> Gathering {
  all = gatherings.on_date(mosque, date)
  all.first_where(gathering => gathering.id.name == name) else {
    names = if all.is_empty() { "nothing" } else { all.map(each => each.id.name).join(", ") }
    fail Problem("there's no {name} on {date}, which has {names}")
  }
}
