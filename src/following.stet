// When a gathering starts, given that it may have to wait for a prayer.
import time { Date }
import ./gatherings { Id }
import ./mosque { Mosque }
import ./rules { Kind }

// A follower of `prayer` can't start `until` its gap has passed since that ended.
pub data Wait { prayer: Text, until: Moment }

// The spec functions are written from the rule, apart from the code that applies it.
spec fn end_by_rule(mosque: Mosque, date: Date, prayer: Text) -> Moment? {
  timing = try mosque.rules.gatherings.get(prayer)
  listed = try mosque.timetable.start(date, prayer)
  if not mosque.rules.can_be_followed(prayer) { return none }
  (mosque.entries.given_time(Id { date, name: prayer }) else listed) + 1m * timing.lasts
}

pub spec fn start_by_rule(mosque: Mosque, id: Id, timing: Kind, listed: Moment) -> Moment {
  own = mosque.entries.given_time(id) else listed
  prayer = timing.follows else return own
  end = end_by_rule(mosque, id.date, prayer) else return own
  max(own, end + 1m * (timing.gap else 5))
}

// Returns none if the prayer isn't held on that date.
fn prayer_end(mosque: Mosque, date: Date, prayer: Str) -> Moment? {
  if not mosque.rules.can_be_followed(prayer) { return none }
  listed = try mosque.timetable.start(date, prayer)
  start = mosque.entries.given_time(Id { date, name: prayer }) else listed
  start + 1m * mosque.rules.gatherings[prayer].lasts
}

fn timetabled_wait(mosque: Mosque, date: Date, timing: Kind) -> Wait? {
  prayer = try timing.follows
  Wait { prayer, until: (try prayer_end(mosque, date, prayer)) + timing.gap_length() }
}

// `listed` is its time in the timetable.
pub fn timetabled_start(mosque: Mosque, id: Id, timing: Kind, listed: Moment) -> Moment {
  claim result == start_by_rule(mosque, id, timing, listed)

  own = mosque.entries.given_time(id) else listed
  if timetabled_wait(mosque, id.date, timing) is some(wait) { max(own, wait.until) } else { own }
}

// Returns none if the gathering follows nothing that's held.
pub fn wait_of(mosque: Mosque, id: Id) -> Wait? {
  timetabled_wait(mosque, id.date, try mosque.rules.gatherings.get(id.name))
}

// Names the prayer that a gathering's time comes from, unless it's at its own time.
pub fn decided_by(mosque: Mosque, id: Id) -> Text? {
  wait = try wait_of(mosque, id)
  own = mosque.entries.given_time(id) else mosque.timetable.start(id.date, id.name)
  if own is some(start) and start >= wait.until { none } else { wait.prayer }
}
