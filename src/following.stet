// When a gathering starts, given that it may have to wait for a prayer.
import time { Date }
import ./clock_time { is_near, is_within_following }
import ./entries { Funeral }
import ./gatherings { Id }
import ./mosque { Mosque }
import ./rules { Timing }

// A follower of `prayer` can't start `until` its gap has passed since the end of the gathering
// that's `ahead` of it. That's the prayer, or the funeral after it.
pub data Wait { prayer: Text, ahead: Text, until: Moment }

// The spec functions are written from the rule, apart from the code that applies it.
pub spec fn end_by_rule(mosque: Mosque, date: Date, prayer: Text) -> Moment? {
  timing = try mosque.rules.gatherings.get(prayer)
  listed = try mosque.timetable.start(date, prayer)
  if not mosque.rules.can_be_followed(prayer) { return none }
  (mosque.entries.given_time(Id { date, name: prayer }) else listed) + 1m * timing.lasts
}

pub spec fn funeral_start_by_rule(
  mosque: Mosque,
  date: Date,
  timing: Timing,
  funeral: Funeral,
) -> Moment {
  opaque
  own = mosque.entries.given_time(Id { date, name: funeral.name })
  prayer = funeral.after else return own else funeral.start
  end = end_by_rule(mosque, date, prayer) else return own else funeral.start
  earliest = end + 1m * (timing.gap else 5)
  max(own else earliest, earliest)
}

pub spec fn start_by_rule(mosque: Mosque, id: Id, timing: Timing, listed: Moment) -> Moment {
  opaque
  own = mosque.entries.given_time(id) else listed
  prayer = timing.follows else return own
  end = end_by_rule(mosque, id.date, prayer) else return own
  gap = 1m * (timing.gap else 5)
  if mosque.entries.funeral_after(id.date, prayer) is some(funeral)
      and mosque.rules.gatherings.get(rules.funeral) is some(its_timing) {
    start = funeral_start_by_rule(mosque, id.date, its_timing, funeral)
    return max(own, start + 1m * its_timing.lasts + gap)
  }

  max(own, end + gap)
}

// A prayer starts within three days of its date's beginning, and each length or gap adds up to one.
proof fn ends_within_four_days(mosque: Mosque, date: Date, prayer: Text) {
  claim if end_by_rule(mosque, date, prayer) is some(end) {
    date.start_of_day() - 24h <= end < date.start_of_day() + 96h
  }
}

pub proof fn funeral_is_within_following(
  mosque: Mosque,
  date: Date,
  timing: Timing,
  funeral: Funeral,
) {
  require funeral.fits(date)

  spec start = funeral_start_by_rule(mosque, date, timing, funeral)
  claim is_within_following(date, start)
  claim if funeral.after is some(prayer) and end_by_rule(mosque, date, prayer) is not none {
    start < date.start_of_day() + 120h
  }

  if funeral.after is some(prayer) { ends_within_four_days(mosque, date, prayer) }
}

pub proof fn start_is_within_following(mosque: Mosque, id: Id, timing: Timing, listed: Moment) {
  require is_near(id.date, listed)

  claim is_within_following(id.date, start_by_rule(mosque, id, timing, listed))

  if timing.follows is some(prayer) {
    ends_within_four_days(mosque, id.date, prayer)
    if mosque.entries.funeral_after(id.date, prayer) is some(funeral)
        and mosque.rules.gatherings.get(rules.funeral) is some(its_timing) {
      funeral_is_within_following(mosque, id.date, its_timing, funeral)
    }
  }
}

// Returns none if the prayer isn't held on that date.
fn prayer_end(mosque: Mosque, date: Date, prayer: Str) -> Moment? {
  if not mosque.rules.can_be_followed(prayer) { return none }
  listed = try mosque.timetable.start(date, prayer)
  start = mosque.entries.given_time(Id { date, name: prayer }) else listed
  start + 1m * mosque.rules.gatherings[prayer].lasts
}

// Returns none if the prayer isn't held on that date.
pub fn funeral_wait(mosque: Mosque, date: Date, prayer: Str) -> Wait? {
  end = try prayer_end(mosque, date, prayer)
  Wait { prayer, ahead: prayer, until: end + mosque.rules.funeral_timing().gap_length() }
}

pub fn funeral_start(mosque: Mosque, date: Date, funeral: Funeral) -> Moment {
  claim if mosque.rules.gatherings.get(rules.funeral) is some(timing) {
    result == funeral_start_by_rule(mosque, date, timing, funeral)
  }

  own = mosque.entries.given_time(Id { date, name: funeral.name })
  if funeral.after is some(prayer) and funeral_wait(mosque, date, prayer) is some(wait) {
    return max(own else wait.until, wait.until)
  }

  own else funeral.start
}

fn timetabled_wait(mosque: Mosque, date: Date, timing: Timing) -> Wait? {
  prayer = try timing.follows
  end = try prayer_end(mosque, date, prayer)
  funeral = mosque.entries.funeral_after(date, prayer)
    else return Wait { prayer, ahead: prayer, until: end + timing.gap_length() }
  funeral_end = funeral_start(mosque, date, funeral) + 1m * mosque.rules.funeral_timing().lasts
  Wait { prayer, ahead: funeral.name, until: funeral_end + timing.gap_length() }
}

// `listed` is its time in the timetable.
pub fn timetabled_start(mosque: Mosque, id: Id, timing: Timing, listed: Moment) -> Moment {
  claim result == start_by_rule(mosque, id, timing, listed)

  own = mosque.entries.given_time(id) else listed
  if timetabled_wait(mosque, id.date, timing) is some(wait) { max(own, wait.until) } else { own }
}

// Returns none if the gathering follows nothing that's held.
pub fn wait_of(mosque: Mosque, id: Id) -> Wait? {
  if mosque.rules.gatherings.get(id.name) is some(timing) {
    return timetabled_wait(mosque, id.date, timing)
  }

  funeral = try (try mosque.entries.funerals.get(id.date)).first_where(each => each.name == id.name)
  funeral_wait(mosque, id.date, try funeral.after)
}

// Names the prayer that a gathering's time comes from, unless it's at its own time.
pub fn decided_by(mosque: Mosque, id: Id) -> Text? {
  wait = try wait_of(mosque, id)
  own = mosque.entries.given_time(id) else mosque.timetable.start(id.date, id.name)
  if own is some(start) and start >= wait.until { none } else { wait.prayer }
}
