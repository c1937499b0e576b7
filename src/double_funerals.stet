// Finds two funerals at one time, which would be one prayer that's announced twice.
import time { Date }
import ./gatherings { Gathering, Id, is_held }
import ./mosque { Mosque }
import ./rules

// It's a funeral that's new or has moved, and another is at its time, listed under any date.
pub spec fn is_newly_doubled(before: Mosque, after: Mosque, gathering: Gathering) -> Bool {
  gathering.kind == rules.funeral
    and is_held(after, gathering)
    and not is_held(before, gathering)
    and any other: Gathering {
      is_held(after, other)
        and other.kind == rules.funeral
        and other.start == gathering.start
        and other.id != gathering.id
    }
}

pub spec fn doubles_none_on(before: Mosque, after: Mosque, date: Date) -> Bool {
  every gathering: Gathering {
    if gathering.id.date == date { not is_newly_doubled(before, after, gathering) }
  }
}

pub spec fn doubles_no_funeral(before: Mosque, after: Mosque) -> Bool {
  every gathering: Gathering { not is_newly_doubled(before, after, gathering) }
}

// They may be listed under any date, since 00:10 is also 24:10 on the day before.
pub fn funerals_at(mosque: Mosque, start: Moment) -> List<Gathering> {
  claim every each: Gathering {
    result.has(each)
      == (is_held(mosque, each) and each.kind == rules.funeral and each.start == start)
  }

  gatherings.near(mosque, start).filter(each => each.kind == rules.funeral and each.start == start)
}

// Finds a funeral of that date that's new or has moved, and another that's at its time.
pub fn doubled_funeral(mosque: Mosque, after: Mosque, date: Date) -> (Id, Id)? {
  claim (result is none) == doubles_none_on(mosque, after, date)

  earlier = gatherings.on_date(mosque, date)
  held = gatherings.on_date(after, date)
  for at, added in held {
    invariant every done in held[..at] { not is_newly_doubled(mosque, after, done) }

    if added.kind != rules.funeral or earlier.has(added) { continue }
    other = funerals_at(after, added.start).first_where(each => each.id != added.id) else continue
    return (added.id, other.id)
  }

  none
}

// What to do about a funeral that's `moved` to the time of an `other`.
pub fn hold_together(moved: Id, other: Id) -> Text {
  spare = if other.name == rules.funeral and moved.name != rules.funeral { moved } else { other }
  "{call_off(spare)} to hold them together"
}

// Staff can only cancel a funeral that they added.
pub fn call_off(id: Id) -> Text {
  action = if id.name == rules.funeral { "empty the cell" } else { "cancel {id.name}" }
  "{action} on {id.date}"
}
