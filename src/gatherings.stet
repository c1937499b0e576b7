// Which gatherings take place, and when.
import time { Date }
import ./clock_time { is_within_following }
import ./entries { Entries, Funeral, Move }
import ./following
import ./months { Season }
import ./mosque { Mosque }
import ./periods { Period }
import ./rules { Timing }

// A gathering starts from a day before its date's beginning in UTC until seven days after. It lasts
// up to a day, and a rule reaches up to a day from it, and waits or joins for up to another.
const days_back = 10
const days_ahead = 3

// A gathering keeps its id when its time changes.
pub data Id { date: Date, name: Text }

pub data Gathering {
  id: Id,
  // The name that the rules list it under. That's its own name too, unless staff added it.
  kind: Text,
  timing: Timing,
  start: Moment,
  moves: List<Move> = [],
  seasons: List<Season>,
}

// Whether a rule is for this gathering. One with no list of kinds is for every kind.
pub fn Gathering.matches(self, kinds: List<Text>?, season: Season) -> Bool {
  claim if not @seasons.has(season) { not result }
  claim if @seasons.has(season) and kinds is none { result }
  claim if @seasons.has(season) and kinds is some(listed) { result == listed.has(@kind) }

  @seasons.has(season) and (if kinds is some(listed) { listed.has(@kind) } else { true })
}

pub fn Gathering.end(self) -> Moment { @start + 1m * @timing.lasts }

pub fn Gathering.protected(self) -> Period {
  Period { from: @start - 1m * @timing.quiet_before, to: @end() + 1m * @timing.quiet_after }
}

// Whether its protected period has begun. Written from the rule, apart from the code that applies
// it.
pub spec fn has_begun(gathering: Gathering, now: Moment) -> Bool {
  gathering.start - 1m * gathering.timing.quiet_before <= now
}

pub fn Gathering.protection_has_begun(self, now: Moment) -> Bool {
  claim result == has_begun(self, now)

  @protected().from <= now
}

// The latest time that staff gave it, or else the one in the timetable or in a funeral's entry.
spec fn has_entered_time(mosque: Mosque, gathering: Gathering) -> Bool {
  id = gathering.id
  if mosque.entries.given_time(id) is some(given) { return gathering.start == given }

  mosque.timetable.start(id.date, id.name) == gathering.start
    or (mosque.entries.funerals.get(id.date) is some(listed)
      and listed.any(funeral => funeral.name == id.name and funeral.start == gathering.start))
}

spec fn is_a_gap_after(ahead: Gathering, gathering: Gathering) -> Bool {
  ahead.id.date == gathering.id.date
    and gathering.start == ahead.start + 1m * (ahead.timing.lasts + (gathering.timing.gap else 5))
}

// Its time was entered, or is its gap after the end of another that's held, and so on back.
spec fn has_the_mosques_time(mosque: Mosque, gathering: Gathering) -> Bool {
  has_entered_time(mosque, gathering)
    or any ahead: Gathering { is_held(mosque, ahead) and is_a_gap_after(ahead, gathering) }
}

// Whether the mosque holds this gathering, just as it's described. The claims of other modules
// speak of every such gathering, on any date, so that a plan can't meet them by leaving one out.
pub spec fn is_held(mosque: Mosque, gathering: Gathering) -> Bool {
  mosque.rules.gatherings.get(gathering.kind) == gathering.timing
    and gathering.moves == (mosque.entries.moves.get(gathering.id) else [])
    and gathering.seasons == mosque.entries.seasons_of(gathering.id)
    and (is_timetabled(mosque, gathering) or is_added_funeral(mosque, gathering))
}

spec fn is_timetabled(mosque: Mosque, gathering: Gathering) -> Bool {
  id = gathering.id
  gathering.kind == id.name
    and mosque.entries.gives_season(id, gathering.timing.season)
    and mosque.timetable.start(id.date, id.name) is some(approved)
    and gathering.start == following.start_by_rule(mosque, id, gathering.timing, approved)
}

spec fn is_added_funeral(mosque: Mosque, gathering: Gathering) -> Bool {
  mosque.entries.funerals.get(gathering.id.date) is some(listed)
    and any funeral in listed { is_for(mosque, gathering, funeral) }
}

spec fn is_for(mosque: Mosque, gathering: Gathering, funeral: Funeral) -> Bool {
  gathering.kind == rules.funeral
    and gathering.id.name == funeral.name
    and not funeral.is_canceled
    and gathering.start
      == following.funeral_start_by_rule(mosque, gathering.id.date, gathering.timing, funeral)
}

spec fn follows(mosque: Mosque, gathering: Gathering, prayer: Text) -> Bool {
  if gathering.kind != rules.funeral { return gathering.timing.follows == prayer }
  mosque.entries.funerals.get(gathering.id.date) is some(listed) and any funeral in listed {
    is_for(mosque, gathering, funeral) and funeral.after == prayer
  }
}

pub proof fn never_starts_before_its_prayer_ends(
  mosque: Mosque,
  follower: Gathering,
  prayer: Gathering,
) {
  require is_held(mosque, follower) and is_held(mosque, prayer)
  require follower.id.date == prayer.id.date
  require follows(mosque, follower, prayer.kind) and mosque.rules.can_be_followed(prayer.kind)

  claim follower.start >= prayer.start + 1m * prayer.timing.lasts
}

spec fn as_held(mosque: Mosque, id: Id, kind: Text, timing: Timing, start: Moment) -> Gathering {
  moves = mosque.entries.moves.get(id) else []
  Gathering { id, kind, timing, start, moves, seasons: mosque.entries.seasons_of(id) }
}

// A prayer has an end to count from only if it's held.
pub proof fn ends_a_held_prayer(mosque: Mosque, date: Date, name: Text) {
  claim if following.end_by_rule(mosque, date, name) is some(end) {
    any prayer: Gathering {
      is_held(mosque, prayer)
        and prayer.id == Id { date, name }
        and end == prayer.start + 1m * prayer.timing.lasts
    }
  }

  id = Id { date, name }
  if mosque.rules.can_be_followed(name)
      and mosque.rules.gatherings.get(name) is some(timing)
      and mosque.timetable.start(date, name) is some(listed) {
    prove is_held(
      mosque,
      as_held(mosque, id, name, timing, mosque.entries.given_time(id) else listed),
    )
  }
}

proof fn makes_up_no_time(mosque: Mosque, gathering: Gathering) {
  require is_held(mosque, gathering)

  claim has_the_mosques_time(mosque, gathering)

  date = gathering.id.date
  if is_timetabled(mosque, gathering) {
    if gathering.timing.follows is some(prayer) {
      ends_a_held_prayer(mosque, date, prayer)
      if mosque.entries.funeral_after(date, prayer) is some(funeral)
          and mosque.rules.gatherings.get(rules.funeral) is some(timing) {
        start = following.funeral_start_by_rule(mosque, date, timing, funeral)
        id = Id { date, name: funeral.name }
        prove is_held(mosque, as_held(mosque, id, rules.funeral, timing, start))
      }
    }
  } else if mosque.entries.funerals.get(date) is some(listed) {
    prove every funeral in listed {
      if is_for(mosque, gathering, funeral) { has_the_mosques_time(mosque, gathering) }
    }
  }
}

// Whether it's held at the same time, whatever has been recorded of its moves.
pub spec fn keeps_its_time(mosque: Mosque, gathering: Gathering) -> Bool {
  is_held(mosque, Gathering { ..gathering, moves: mosque.entries.moves.get(gathering.id) else [] })
}

// A gathering's time depends only on what staff have entered for its own date.
pub proof fn depends_on_its_date(one: Mosque, other: Mosque, gathering: Gathering) {
  require is_held(one, gathering)
  require identical(one.rules, other.rules) and identical(one.timetable, other.timetable)
  require one.entries.ramadans == other.entries.ramadans
  require identical(one.entries.kept_seasons, other.entries.kept_seasons)
  require one.entries.funerals.get(gathering.id.date)
    == other.entries.funerals.get(gathering.id.date)
  require every id: Id {
    if id.date == gathering.id.date { one.entries.given_time(id) == other.entries.given_time(id) }
  }

  claim keeps_its_time(other, gathering)
}

// Nothing waits for a funeral that follows nothing, so adding one moves nothing.
pub proof fn ignores_a_funeral_that_follows_nothing(
  one: Mosque,
  other: Mosque,
  date: Date,
  added: Funeral,
  gathering: Gathering,
) {
  require is_held(one, gathering) and added.after is none
  require identical(other, Mosque { ..one, entries: other.entries })
  require one.entries.ramadans == other.entries.ramadans
  require identical(one.entries.kept_seasons, other.entries.kept_seasons)
  require identical(one.entries.moves, other.entries.moves)
  require other.entries.funerals.get(date) == (one.entries.funerals.get(date) else []) + [added]
  require every day: Date {
    day == date or one.entries.funerals.get(day) == other.entries.funerals.get(day)
  }

  claim is_held(other, gathering)

  id = gathering.id
  if is_timetabled(one, gathering) and one.timetable.start(id.date, id.name) is some(approved) {
    if gathering.timing.follows is some(prayer) {
      prove one.entries.funeral_after(id.date, prayer)
        == other.entries.funeral_after(id.date, prayer)
    }

    prove following.start_by_rule(other, id, gathering.timing, approved) == gathering.start
  } else if one.entries.funerals.get(id.date) is some(listed) {
    prove every funeral in listed {
      if is_for(one, gathering, funeral) { is_for(other, gathering, funeral) }
    }
  }
}

// If two mosques differ only in the times that staff gave, they hold the same gatherings.
pub proof fn is_held_whatever_its_time(one: Mosque, other: Mosque, gathering: Gathering) {
  require is_held(one, gathering)
  require identical(one.rules, other.rules) and identical(one.timetable, other.timetable)
  require identical(one.entries.funerals, other.entries.funerals)
  require one.entries.ramadans == other.entries.ramadans
  require identical(one.entries.kept_seasons, other.entries.kept_seasons)

  claim any same: Gathering { is_held(other, same) and same.id == gathering.id }

  id = gathering.id
  moves = other.entries.moves.get(id) else []
  if is_timetabled(one, gathering) and one.timetable.start(id.date, id.name) is some(approved) {
    start = following.start_by_rule(other, id, gathering.timing, approved)
    prove is_held(other, Gathering { ..gathering, moves, start })
  } else if one.entries.funerals.get(id.date) is some(listed) {
    prove every funeral in listed {
      if is_for(one, gathering, funeral) {
        start = following.funeral_start_by_rule(other, id.date, gathering.timing, funeral)
        is_held(other, Gathering { ..gathering, moves, start })
      }
    }
  }
}

// Whether the longest rules that can be written could make the gathering matter during `span`.
// Equipment can be held on for two days before any time that it has had, and an announcement can
// wait until two days and a minute after its end.
pub spec fn is_in_reach(gathering: Gathering, span: Period) -> Bool {
  span.from < gathering.start + 1m * gathering.timing.lasts + 48h + 1m
    and (gathering.start - 48h <= span.to
      or any move in gathering.moves { move.from - 48h <= span.to })
}

pub proof fn stays_near_its_date(mosque: Mosque, gathering: Gathering) {
  require is_held(mosque, gathering)

  claim is_within_following(gathering.id.date, gathering.start)
  claim every move in gathering.moves { is_within_following(gathering.id.date, move.from) }

  id = gathering.id
  if is_timetabled(mosque, gathering)
      and mosque.timetable.start(id.date, id.name) is some(approved) {
    following.start_is_within_following(mosque, id, gathering.timing, approved)
  } else if mosque.entries.funerals.get(id.date) is some(listed) {
    prove every funeral in listed {
      if is_for(mosque, gathering, funeral) { is_within_following(id.date, gathering.start) }
    } by {
      following.funeral_is_within_following(mosque, id.date, gathering.timing, funeral)
    }
  }
}

// Returns every gathering that could affect the building during `span`, in order of their starts.
pub fn around(mosque: Mosque, span: Period) -> List<Gathering> {
  claim every gathering in result { has_the_mosques_time(mosque, gathering) }
  claim every gathering in result { is_held(mosque, gathering) }
  claim every gathering: Gathering {
    if is_held(mosque, gathering) and is_in_reach(gathering, span) { result.has(gathering) }
  }

  first = time.date(span.from)
  days = time.days_between(first, time.date(span.to))
  prove every held: Gathering {
    if is_held(mosque, held) and is_in_reach(held, span) {
      -days_back <= time.days_between(first, held.id.date) <= days + days_ahead
    }
  } by {
    stays_near_its_date(mosque, held)
  }

  var found = List<Gathering>()
  for n in -days_back..days + days_ahead + 1 {
    invariant every held: Gathering {
      if is_held(mosque, held) and -days_back <= time.days_between(first, held.id.date) < n {
        found.has(held)
      }
    }

    if first.plus_days(n) is some(date) { found.append(on_date(mosque, date)) }
  }

  found.sorted_by(gathering => gathering.start)
}

// Returns every gathering that could affect the building at this moment.
pub fn near(mosque: Mosque, now: Moment) -> List<Gathering> {
  claim every gathering in result { is_held(mosque, gathering) }
  claim every gathering: Gathering {
    if is_held(mosque, gathering) and is_in_reach(gathering, Period { from: now, to: now }) {
      result.has(gathering)
    }
  }

  around(mosque, Period { from: now, to: now })
}

pub fn on_date(mosque: Mosque, date: Date) -> List<Gathering> {
  claim every gathering in result { has_the_mosques_time(mosque, gathering) }
  claim every gathering in result { is_held(mosque, gathering) and gathering.id.date == date }
  claim every gathering: Gathering {
    if is_held(mosque, gathering) and gathering.id.date == date { result.has(gathering) }
  }

  prove every held: Gathering {
    if is_held(mosque, held) { has_the_mosques_time(mosque, held) }
  } by {
    makes_up_no_time(mosque, held)
  }

  timetabled(mosque, date) + added_funerals(mosque, date)
}

fn timetabled(mosque: Mosque, date: Date) -> List<Gathering> {
  claim every gathering in result { is_held(mosque, gathering) and gathering.id.date == date }
  claim every gathering: Gathering {
    if is_held(mosque, gathering)
        and is_timetabled(mosque, gathering)
        and gathering.id.date == date {
      result.has(gathering)
    }
  }

  var found = List<Gathering>()
  for name, timing in mosque.rules.gatherings {
    invariant every held: Gathering {
      if is_held(mosque, held) and is_timetabled(mosque, held) and held.id.date == date {
        _rest.has(held.kind) or found.has(held)
      }
    }

    listed = mosque.timetable.start(date, name) else continue
    id = Id { date, name }
    start = following.timetabled_start(mosque, id, timing, listed)
    gathering = with_entries(mosque.entries, id, name, timing, start)
    if gathering.seasons.has(timing.season) { found.push(gathering) }
  }

  found
}

fn added_funerals(mosque: Mosque, date: Date) -> List<Gathering> {
  claim every gathering in result { is_held(mosque, gathering) and gathering.id.date == date }
  claim every gathering: Gathering {
    if is_held(mosque, gathering)
        and is_added_funeral(mosque, gathering)
        and gathering.id.date == date {
      result.has(gathering)
    }
  }

  listed = mosque.entries.funerals.get(date) else return []
  timing = mosque.rules.funeral_timing()
  var found = List<Gathering>()
  for at, funeral in listed {
    invariant every held: Gathering {
      every done in listed[..at] {
        if is_held(mosque, held) and held.id.date == date and is_for(mosque, held, done) {
          found.has(held)
        }
      }
    }

    if funeral.is_canceled { continue }
    id = Id { date, name: funeral.name }
    start = following.funeral_start(mosque, date, funeral)
    found.push(with_entries(mosque.entries, id, rules.funeral, timing, start))
  }

  found
}

fn with_entries(entered: Entries, id: Id, kind: Str, timing: Timing, start: Moment) -> Gathering {
  moves = entered.moves.get(id) else []
  Gathering { id, kind, timing, start, moves, seasons: entered.seasons_of(id) }
}
