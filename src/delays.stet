// Decides whether a gathering may be given a new time, and what that does to staff's entries.
import ./announcements { Cue, is_cue_for }
import ./changes { Change, changes_only_times, is_fair_to_others, is_in_order, settle }
import ./double_funerals { funerals_at }
import ./entries { Entries, Move }
import ./following
import ./gatherings { Gathering, Id, is_held }
import ./lookup { check_is_nearest, find, upcoming }
import ./mosque { Mosque }
import ./problems { Problem }
import ./requests { Delay }
import ./rules

pub fn delay(mosque: Mosque, request: Delay, now: Moment) -> Change {
  // The gathering that was named gets the time that was given, and no other gets one of its own.
  claim if succeeds {
    any id: Id {
      id.name == request.gathering
        and (request.date is none or request.date == id.date)
        and request.time.on(id.date, mosque.zone) returns new_start
        and result.entries.given_time(id) == new_start
        and every other: Id {
          other == id or result.entries.given_time(other) == mosque.entries.given_time(other)
        }
    }
  }

  claim if succeeds { changes_only_times(mosque.entries, result.entries) }
  claim if succeeds and upcoming(mosque, request.time, request.date, now) returns (day, _) {
    is_fair_to_others(mosque, result.entries, Id { date: day, name: request.gathering }, now)
  }

  // Equipment that's on for it is held on by the record of the time that it had, and until when.
  claim if succeeds
      and upcoming(mosque, request.time, request.date, now) returns (day, new_start)
      and find(mosque, day, request.gathering) returns moved
      and moved.start != new_start {
    result.entries.moves.get(moved.id)?.last()
      == Move(mosque.zone, from: moved.start, to: new_start, entered: now, is_given: true)
  }

  // One funeral prayer isn't listed as two, which would each be announced.
  claim if succeeds
      and upcoming(mosque, request.time, request.date, now) returns (day, new_start)
      and find(mosque, day, request.gathering) returns moved
      and moved.kind == rules.funeral {
    every held: Gathering {
      if is_held(mosque, held) and held.kind == rules.funeral and held.start == new_start {
        held.id == moved.id
      }
    }
  }

  // It's left in order with every other prayer of its date.
  claim if succeeds and upcoming(mosque, request.time, request.date, now) returns (day, _) {
    is_in_order(
      Mosque { ..mosque, entries: result.entries },
      Id { date: day, name: request.gathering },
    )
  }

  (date, start) = upcoming(mosque, request.time, request.date, now)
  name = request.gathering
  if request.date is none { check_is_nearest(mosque, Id { date, name }, now) }
  gathering = find(mosque, date, name)
  check_new_start(mosque, gathering, start)

  var changed = mosque.entries
  proof gatherings.stays_near_its_date(mosque, gathering)
  move = Move(mosque.zone, from: gathering.start, to: start, entered: now, is_given: true)
  if needs_recording(changed, gathering.id, move) { changed.add_move(gathering.id, move) }

  prove changes_only_times(mosque.entries, changed)
  summary = "{name} on {date} is now at {request.time}"
  settle(mosque, Change { entries: changed, summary }, gathering.id, now)
}

fn check_new_start(mosque: Mosque, gathering: Gathering, start: Moment) {
  (date, name) = (gathering.id.date, gathering.id.name)
  if following.wait_of(mosque, gathering.id) is some(wait) and start < wait.until {
    earliest = mosque.clock(wait.until)
    fail Problem("{name} waits for {wait.ahead}, so it can't be earlier than {earliest}")
  }

  if mosque.timetable.start(date, name) is some(approved) and start < approved {
    fail Problem("{name} can't be earlier than the timetable's {mosque.clock(approved)}")
  }

  if gathering.kind == rules.funeral
      and funerals_at(mosque, start).first_where(each => each.id != gathering.id) is some(other) {
    taken = "{other.id.name} on {other.id.date} is at that time"
    fail Problem("{taken}, so cancel {name} on {date} to hold them together")
  }
}

// A delay that only repeats the last one adds nothing to the entries. Any other is recorded.
fn needs_recording(entered: Entries, id: Id, move: Move) -> Bool {
  // The record holds on any equipment that was already on for the old time.
  moves_it = move.from != move.to

  // It may be at this time only by the timetable or by following. Once staff have given it, the
  // time has to stand even if those change.
  is_newly_given = entered.given_time(id) != move.to

  // Staff may have given 01:30, which a corrected zone skips, and now give the 02:00 that it
  // became. That's the same moment here, but not in a zone that shows both.
  reads_differently = entered.given_reading(id) != move.to_reading

  moves_it or is_newly_given or reads_differently
}

// A delay makes no announcement new. Each one after it is for a gathering that was already held,
// and has the identity that it had then, so the record of what was made still has it.
pub proof fn a_delay_makes_nothing_new(
  mosque: Mosque,
  request: Delay,
  now: Moment,
  moved: Gathering,
  cue: Cue,
) {
  require is_cue_for(cue, mosque.rules.announcements, moved)

  claim if delay(mosque, request, now) returns change
      and is_held(Mosque { ..mosque, entries: change.entries }, moved) {
    any earlier: Gathering {
      is_held(mosque, earlier) and earlier.id == moved.id and every was: Cue {
        if is_cue_for(was, mosque.rules.announcements, earlier)
            and was.occasion.announcement == cue.occasion.announcement {
          was.occasion == cue.occasion
        }
      }
    }
  }

  if delay(mosque, request, now) returns change
      and is_held(Mosque { ..mosque, entries: change.entries }, moved) {
    gatherings.is_held_whatever_its_time(
      Mosque { ..mosque, entries: change.entries },
      mosque,
      moved,
    )
  }
}
