// Decides whether a funeral may be added or canceled, and what that does to staff's entries.
import time { Date }
import ./changes { Change, gives_no_time, is_fair_to_others, settle }
import ./clock_time { ClockTime }
import ./double_funerals { call_off, funerals_at }
import ./entries { Entries }
import ./following
import ./gatherings { Gathering, Id, is_held }
import ./lookup { check_is_nearest, has_passed, not_held, upcoming }
import ./mosque { Mosque }
import ./problems { Problem }
import ./requests { Cancel }
import ./rules

spec fn changes_only_funerals(before: Entries, after: Entries) -> Bool {
  after.keeps(before)
    and gives_no_time(before, after)
    and after.ramadans == before.ramadans
    and identical(after.kept_seasons, before.kept_seasons)
}

spec fn funerals_listed(entered: Entries, date: Date) -> Int {
  if entered.funerals.get(date) is some(listed) { listed.size } else { 0 }
}

pub fn add(mosque: Mosque, request: requests.Funeral, now: Moment) -> Change {
  claim if succeeds { changes_only_funerals(mosque.entries, result.entries) }

  // What's claimed of the next two functions holds of every request that's accepted.
  claim if succeeds and request.time is some(at) {
    add_at(mosque, at, request.date, now) returns same and identical(result, same)
  }

  claim if succeeds and request.after is some(name) {
    add_after(mosque, name, request.date, now) returns same and identical(result, same)
  }

  if request.time is some(clock) { return add_at(mosque, clock, request.date, now) }
  prayer = request.after else panic("a request has one or the other")
  add_after(mosque, prayer, request.date, now)
}

fn add_at(mosque: Mosque, clock: ClockTime, asked_date: Date?, now: Moment) -> Change {
  claim if succeeds { changes_only_funerals(mosque.entries, result.entries) }
  claim if succeeds { identical(result.entries.moves, mosque.entries.moves) }

  // It moves nothing, since nothing waits for it.
  claim if succeeds {
    every was: Gathering {
      if is_held(mosque, was) { is_held(Mosque { ..mosque, entries: result.entries }, was) }
    }
  }

  // No other is made up beside it.
  claim if succeeds and upcoming(mosque, clock, asked_date, now) returns (day, _) {
    every each: Date {
      funerals_listed(result.entries, each) - funerals_listed(mosque.entries, each)
        <= if each == day { 1 } else { 0 }
    }
  }

  // No funeral that's already listed is touched.
  claim if succeeds {
    every listed_on, was in mosque.entries.funerals {
      was.is_prefix_of(result.entries.funerals.get(listed_on) else [])
    }
  }

  // A second funeral at the same time is the same prayer, whichever date it's listed under.
  claim if succeeds and upcoming(mosque, clock, asked_date, now) returns (day, wanted) {
    if any held: Gathering {
      is_held(mosque, held) and held.kind == rules.funeral and held.start == wanted
    } {
      identical(result.entries, mosque.entries)
    } else {
      result.entries.funerals.get(day)?.last() is some(added)
        and added.start == wanted
        and not added.is_canceled
    }
  }

  (date, start) = upcoming(mosque, clock, asked_date, now)

  // Two people may enter the same funeral, or one may try again after getting no answer.
  if funerals_at(mosque, start).first() is some(same) {
    listed_at = mosque.clock_on(same.id.date, start)
    return Change {
      entries: mosque.entries,
      summary: "{same.id.name} on {same.id.date} is already at {listed_at}",
    }
  }

  var changed = mosque.entries
  name = changed.add_funeral(mosque.zone, date, start)
  spec after = Mosque { ..mosque, entries: changed }
  spec entry = entries.Funeral(mosque.zone, name, start, none)
  prove every held: Gathering {
    if is_held(mosque, held) { is_held(after, held) }
  } by {
    gatherings.ignores_a_funeral_that_follows_nothing(mosque, after, date, entry, held)
  }

  Change { entries: changed, summary: "{name} on {date} is at {clock}" }
}

fn add_after(mosque: Mosque, prayer: Text, asked_date: Date?, now: Moment) -> Change {
  claim if succeeds { changes_only_funerals(mosque.entries, result.entries) }

  // A second one after the same prayer is the same. Otherwise just one is added, a gap after the
  // prayer's end.
  claim if succeeds {
    day = asked_date else mosque.date_at(now)
    if mosque.entries.funeral_after(day, prayer) is not none {
      identical(result.entries, mosque.entries)
    } else {
      result.entries.funerals.get(day) is some(listed)
        and listed.last() is some(added)
        and listed == (mosque.entries.funerals.get(day) else []) + [added]
        and every each: Date {
          each == day or result.entries.funerals.get(each) == mosque.entries.funerals.get(each)
        }
        and added.after == prayer
        and not added.is_canceled
        and following.end_by_rule(mosque, day, prayer) is some(end)
        and mosque.rules.gatherings.get(rules.funeral) is some(timing)
        and added.start == end + 1m * (timing.gap else 5)
        and is_fair_to_others(mosque, result.entries, Id { date: day, name: added.name }, now)
    }
  }

  mosque.rules.check_can_be_followed(prayer)
  date = asked_date else mosque.date_at(now)
  if asked_date is none { check_is_nearest(mosque, Id { date, name: prayer }, now) }
  wait = following.funeral_wait(mosque, date, prayer) else fail not_held(mosque, date, prayer)

  same = mosque.entries.funeral_after(date, prayer)
  start = if same is some(funeral) {
    following.funeral_start(mosque, date, funeral)
  } else {
    wait.until
  }

  at = mosque.clock_on(date, start)
  if has_passed(start, now) {
    fail Problem("a funeral after {prayer} on {date} would be at {at}, which has passed")
  }

  if same is some(funeral) {
    summary = "{funeral.name} on {date} is already at {at}, after {prayer}"
    return Change { entries: mosque.entries, summary }
  }

  if funerals_at(mosque, start).first() is some(other) {
    taken = "{other.id.name} on {other.id.date} is already at that time"
    fail Problem("{taken}, so {call_off(other.id)} first if it's to follow {prayer}")
  }

  var changed = mosque.entries
  name = changed.add_funeral(mosque.zone, date, start, prayer)
  summary = "{name} on {date} is at {at}, after {prayer}"
  settle(mosque, Change { entries: changed, summary }, Id { date, name }, now)
}

pub fn cancel(mosque: Mosque, request: Cancel, now: Moment) -> Change {
  claim if succeeds { changes_only_funerals(mosque.entries, result.entries) }

  claim if succeeds {
    named = Id { date: request.date else mosque.date_at(now), name: request.funeral }
    is_fair_to_others(mosque, result.entries, named, now)
  }

  // None is made up.
  claim if succeeds {
    every day: Date {
      funerals_listed(result.entries, day) == funerals_listed(mosque.entries, day)
    }
  }

  // The funeral that was named is canceled, and no other.
  claim if succeeds {
    named_date = request.date else mosque.date_at(now)
    result.entries.funerals.get(named_date) is some(listed)
      and any each in listed { each.name == request.funeral and each.is_canceled }
      and every day, was in mosque.entries.funerals {
        every i, each in was {
          (day == named_date and each.name == request.funeral)
            or result.entries.funerals.get(day)?.get(i) == each
        }
      }
  }

  date = request.date else mosque.date_at(now)
  id = Id { date, name: request.funeral }
  if request.date is none { check_is_nearest(mosque, id, now) }

  var changed = mosque.entries
  changed.cancel_funeral(date, request.funeral)
  summary = "{request.funeral} on {date} is canceled"
  settle(mosque, Change { entries: changed, summary }, id, now)
}
