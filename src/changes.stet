// A change to staff's entries, and the last step of a delay, a funeral or a cancel, which deals
// with the other gatherings that it affects. Changes come from delays, funerals and month_starts.
import time { Date }
import ./clock_time { is_within_following }
import ./double_funerals { doubled_funeral, doubles_no_funeral, hold_together }
import ./entries { Entries, Move }
import ./gatherings { Gathering, Id, has_begun, is_held }
import ./lookup { has_passed }
import ./mosque { Mosque }
import ./prayer_order { comes_before, must_precede }
import ./problems { Problem }

// The entries as they'll be once they're saved, and a line for each thing that changed.
pub data Change { entries: Entries, summary: Text }

pub spec fn changes_only_times(before: Entries, after: Entries) -> Bool {
  after.keeps(before)
    and identical(after.funerals, before.funerals)
    and after.ramadans == before.ramadans
    and identical(after.kept_seasons, before.kept_seasons)
}

// Its equipment is held on by a record of the time that it had, and until when.
spec fn counts_as_delayed(after: Entries, was: Gathering, now: Moment) -> Bool {
  after.moves.get(was.id) is some(moves)
    and any move in moves { move.from == was.start and move.entered == now }
}

// A request moves a gathering that it doesn't name only before that one's protected period, and it
// then counts as delayed. No two funerals are newly put at one time.
pub spec fn is_fair_to_others(before: Mosque, entered: Entries, named: Id, now: Moment) -> Bool {
  after = Mosque { ..before, entries: entered }
  doubles_no_funeral(before, after) and every was: Gathering {
    if is_held(before, was) and was.id != named {
      gatherings.keeps_its_time(after, was)
        or (not has_begun(was, now) and counts_as_delayed(entered, was, now))
    }
  }
}

pub spec fn gives_no_time(before: Entries, after: Entries) -> Bool {
  every id: Id { after.given_time(id) == before.given_time(id) }
}

pub spec fn changes_only_date(before: Entries, after: Entries, date: Date) -> Bool {
  after.ramadans == before.ramadans
    and identical(after.kept_seasons, before.kept_seasons)
    and every id: Id {
      id.date == date or after.moves.get(id) == before.moves.get(id)
    }
    and every other: Date {
      other == date or after.funerals.get(other) == before.funerals.get(other)
    }
}

// A gathering that a request moves without naming it, and its new start.
data Shift { was: Gathering, to: Moment }

// Completes a change to one gathering. Each other that it moves counts as delayed, and it's judged
// by the times that result.
pub fn settle(mosque: Mosque, change: Change, named: Id, now: Moment) -> Change {
  proved require changes_only_date(mosque.entries, change.entries, named.date)
  claim if succeeds { changes_only_times(change.entries, result.entries) }
  claim if succeeds { gives_no_time(change.entries, result.entries) }
  claim if succeeds {
    result.entries.moves.get(named) == change.entries.moves.get(named)
  }

  claim if succeeds {
    is_in_order(Mosque { ..mosque, entries: result.entries }, named)
  }

  claim if succeeds { is_fair_to_others(mosque, result.entries, named, now) }

  var after = Mosque { ..mosque, entries: change.entries }, summary = change.summary
  spec asked = after
  moved_too = shifts(mosque, after, named)
  for at, shift in moved_too {
    invariant gives_no_time(change.entries, after.entries)
    invariant every done in moved_too[..at] {
      not has_begun(done.was, now) and counts_as_delayed(after.entries, done.was, now)
    }

    id = shift.was.id
    check_shift(mosque, shift, now)
    move = Move(mosque.zone, from: shift.was.start, to: shift.to, entered: now, is_given: false)
    after.entries.add_move(id, move)
    summary.add("\n{id.name} on {id.date} is now at {mosque.clock_on(id.date, shift.to)}")
  }

  check_order(after, named)
  if doubled_funeral(mosque, after, named.date) is some((moved, other)) {
    taken = "that would move {moved.name} on {moved.date} to the time of another funeral"
    fail Problem("{taken}, so {hold_together(moved, other)}")
  }

  proof leaves_other_dates(mosque, after, named.date)
  prove every held: Gathering {
    if is_held(asked, held) { gatherings.keeps_its_time(after, held) }
  } by {
    gatherings.depends_on_its_date(asked, after, held)
  }

  Change { entries: after.entries, summary }
}

proof fn leaves_other_dates(before: Mosque, after: Mosque, date: Date) {
  require identical(after, Mosque { ..before, entries: after.entries })
  require changes_only_date(before.entries, after.entries, date)

  claim every held: Gathering {
    if held.id.date != date { is_held(before, held) == is_held(after, held) }
  }

  prove every held: Gathering {
    if held.id.date != date and is_held(before, held) { is_held(after, held) }
  } by {
    gatherings.depends_on_its_date(before, after, held)
  }

  prove every held: Gathering {
    if held.id.date != date and is_held(after, held) { is_held(before, held) }
  } by {
    gatherings.depends_on_its_date(after, before, held)
  }
}

// Returns them in order of their new starts. A gathering follows only what's on its own date.
fn shifts(mosque: Mosque, after: Mosque, named: Id) -> List<Shift> {
  claim every shift in result {
    shift.was.id != named
      and shift.was.id.date == named.date
      and is_within_following(named.date, shift.was.start)
      and is_within_following(named.date, shift.to)
  }

  claim every was: Gathering {
    if is_held(mosque, was) and was.id.date == named.date and was.id != named {
      is_held(after, was) or any shift in result { shift.was == was }
    }
  }

  held = gatherings.on_date(after, named.date)
  var found = List<Shift>()
  earlier = gatherings.on_date(mosque, named.date)
  for at, was in earlier {
    invariant every done in earlier[..at] {
      done.id == named or held.has(done) or any shift in found { shift.was == done }
    }

    if was.id == named or held.has(was) { continue }
    moved = held.first_where(each => each.id == was.id) else panic("only `named` can be removed")
    proof gatherings.stays_near_its_date(mosque, was)
    proof gatherings.stays_near_its_date(after, moved)
    found.push(Shift { was, to: moved.start })
  }

  found.sorted_by(shift => shift.to)
}

fn check_shift(mosque: Mosque, shift: Shift, now: Moment) {
  claim fails == (has_begun(shift.was, now) or shift.to < now.round_down(1m))

  id = shift.was.id
  moving = "that would move {id.name} on {id.date} to {mosque.clock_on(id.date, shift.to)}"
  if shift.was.protection_has_begun(now) {
    fail Problem("{moving}, but its protected period has begun")
  }

  if has_passed(shift.to, now) { fail Problem("{moving}, which has passed") }
}

spec fn are_out_of_order(earlier: Gathering, later: Gathering) -> Bool {
  earlier.id.date == later.id.date
    and comes_before(earlier.id.name, later.id.name)
    and earlier.start > later.start
}

pub spec fn is_in_order(mosque: Mosque, id: Id) -> Bool {
  every named: Gathering {
    every held: Gathering {
      if is_held(mosque, named) and is_held(mosque, held) and named.id == id {
        not are_out_of_order(named, held) and not are_out_of_order(held, named)
      }
    }
  }
}

fn check_order(mosque: Mosque, id: Id) {
  claim succeeds == is_in_order(mosque, id)

  all = gatherings.on_date(mosque, id.date)
  for i, earlier in all {
    invariant every first in all[..i] {
      every second in all {
        not are_out_of_order(first, second) or (first.id != id and second.id != id)
      }
    }

    for j, later in all {
      invariant every second in all[..j] {
        not are_out_of_order(earlier, second) or (earlier.id != id and second.id != id)
      }

      if earlier.start <= later.start or not must_precede(earlier.id.name, later.id.name) {
        continue
      }

      if earlier.id == id {
        fail Problem("{id.name} can't be after {with_time(mosque, later)}")
      }

      if later.id == id {
        fail Problem("{id.name} can't be before {with_time(mosque, earlier)}")
      }
    }
  }
}

fn with_time(mosque: Mosque, gathering: Gathering) -> Text {
  "{gathering.id.name}, which is at {mosque.clock(gathering.start)}"
}
