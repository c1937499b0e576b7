// Judges whether a new timetable may take the place of the one in force.
import time { Date }
import ./announcements { is_protected }
import ./double_funerals {
  doubled_funeral, doubles_no_funeral, doubles_none_on, hold_together, is_newly_doubled,
}
import ./entries { Entries }
import ./equipment
import ./gatherings { Gathering, has_begun, is_held }
import ./mosque { Mosque }
import ./periods { Period }
import ./problems { Problem }
import ./rules
import ./timetable { Timetable }

pub spec fn may_replace(before: Mosque, after: Mosque, now: Moment) -> Bool {
  spares_prayers(before, after, now)
    and has_rows_for_the_day_ahead(before, after, now)
    and has_columns_for_what_is_to_come(before, after, now)
    and doubles_no_funeral(before, after)
}

// Next month's timetable may be put in place of this one's while people are praying.
pub fn check(mosque: Mosque, proposed: Timetable, now: Moment) {
  // It has to keep those rules, and nothing else is refused.
  claim succeeds == may_replace(mosque, Mosque { ..mosque, timetable: proposed }, now)

  after = Mosque { ..mosque, timetable: proposed }
  check_prayers_under_way(mosque, after, now)
  check_rows(mosque, after, now)
  check_funerals(mosque, after)
  check_columns(mosque, after, now)
}

// People are praying, or have prayed and still need some piece of equipment.
spec fn is_under_way(mosque: Mosque, gathering: Gathering, now: Moment) -> Bool {
  is_protected(gathering, now)
    or (has_begun(gathering, now) and equipment.has_a_need_left(mosque, gathering, now))
}

// Nobody's prayer is moved or dropped under them.
spec fn spares_prayers(before: Mosque, after: Mosque, now: Moment) -> Bool {
  every gathering: Gathering {
    if is_held(before, gathering) and is_under_way(before, gathering, now) {
      is_held(after, gathering)
    }
  }
}

fn check_prayers_under_way(mosque: Mosque, after: Mosque, now: Moment) {
  claim succeeds == spares_prayers(mosque, after, now)

  for gathering in gatherings.near(mosque, now) {
    id = gathering.id
    is_changed = not gatherings.on_date(after, id.date).has(gathering)
    if not is_changed or not gathering.protection_has_begun(now) { continue }
    if now < gathering.protected().to {
      fail Problem("{id.name} is under way, and the new timetable moves or removes it")
    }

    if equipment.still_needed_by(mosque, gathering, now) is some(name) {
      fail Problem("{id.name} still needs {name}, and the new timetable moves or removes it")
    }
  }
}

// Each gathering from the timetable that starts within 24 hours still has a row for its date.
spec fn has_rows_for_the_day_ahead(before: Mosque, after: Mosque, now: Moment) -> Bool {
  every gathering: Gathering {
    if is_held(before, gathering)
        and before.timetable.start(gathering.id.date, gathering.id.name) is not none
        and now <= gathering.start <= now + 24h {
      after.timetable.days.has(gathering.id.date)
    }
  }
}

// An emptied cell is deliberate, but a missing row is probably a timetable that was loaded early.
fn check_rows(mosque: Mosque, after: Mosque, now: Moment) {
  claim succeeds == has_rows_for_the_day_ahead(mosque, after, now)

  prove every held: Gathering {
    if is_held(mosque, held) and now <= held.start <= now + 24h {
      gatherings.is_in_reach(held, Period { from: now, to: now })
    }
  } by {
    gatherings.stays_near_its_date(mosque, held)
  }

  for gathering in gatherings.near(mosque, now) {
    id = gathering.id
    is_from_timetable = mosque.timetable.start(id.date, id.name) is not none
    if is_from_timetable
        and now <= gathering.start <= now + 24h
        and not after.timetable.days.has(id.date) {
      missing = "the new timetable has no row for {id.date}"
      fail Problem("{missing}, whose {id.name} starts within 24 hours")
    }
  }
}

spec fn has_a_following_funeral(entered: Entries, date: Date) -> Bool {
  entered.funerals.get(date) is some(listed) and any each in listed { each.after is not none }
}

fn check_funerals(mosque: Mosque, after: Mosque) {
  proved require identical(after, Mosque { ..mosque, timetable: after.timetable })
  claim succeeds == doubles_no_funeral(mosque, after)

  // Only the timetable's own column can have a new one, and only one that follows can be moved.
  prove every held: Gathering {
    if is_held(after, held) and held.kind == rules.funeral and not is_held(mosque, held) {
      after.timetable.start(held.id.date, rules.funeral) is not none
        or has_a_following_funeral(after.entries, held.id.date)
    }
  }

  for date, starts in after.timetable.days {
    invariant every held: Gathering {
      if is_newly_doubled(mosque, after, held) {
        _rest.has(held.id.date) or has_a_following_funeral(after.entries, held.id.date)
      }
    }

    if starts.has(rules.funeral) { check_funerals_on(mosque, after, date) }
  }

  for date, listed in after.entries.funerals {
    invariant every held: Gathering {
      if is_newly_doubled(mosque, after, held) {
        _rest.has(held.id.date) and has_a_following_funeral(after.entries, held.id.date)
      }
    }

    if listed.any(each => each.after is not none) { check_funerals_on(mosque, after, date) }
  }
}

fn check_funerals_on(mosque: Mosque, after: Mosque, date: Date) {
  claim succeeds == doubles_none_on(mosque, after, date)

  (moved, other) = doubled_funeral(mosque, after, date) else return
  taken = "the new timetable's {moved.name} on {date} is at the time of another"
  fail Problem("{taken}, so {hold_together(moved, other)}")
}

// It's a gathering from the timetable, on any date, that's held and has yet to start.
spec fn is_to_come(mosque: Mosque, gathering: Gathering, now: Moment) -> Bool {
  is_held(mosque, gathering)
    and mosque.timetable.start(gathering.id.date, gathering.id.name) is not none
    and now <= gathering.start
}

spec fn has_columns_for_what_is_to_come(before: Mosque, after: Mosque, now: Moment) -> Bool {
  every gathering: Gathering {
    if is_to_come(before, gathering, now) { after.timetable.columns.has(gathering.id.name) }
  }
}

// Empty cells are deliberate, but a missing column is probably a slip in a spreadsheet.
fn check_columns(mosque: Mosque, after: Mosque, now: Moment) {
  claim succeeds == has_columns_for_what_is_to_come(mosque, after, now)

  columns = after.timetable.columns
  for date, starts in mosque.timetable.days {
    invariant every held: Gathering {
      if is_to_come(mosque, held, now) { _rest.has(held.id.date) or columns.has(held.id.name) }
    }

    if starts.all((name, _) => columns.has(name)) { continue }
    for gathering in gatherings.on_date(mosque, date) {
      name = gathering.id.name
      if starts.has(name) and now <= gathering.start and not columns.has(name) {
        missing = "the new timetable has no column for {name}, which is still to come on {date}"
        fail Problem("{missing} (the column can be kept with empty cells)")
      }
    }
  }
}
