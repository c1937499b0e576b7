// Which gatherings take place, and when.
import time { Date }
import ./entries { Entries, Move }
import ./months { Season }
import ./mosque { Mosque }
import ./periods { Period }
import ./rules { Kind }

// A gathering starts within two days of its date's beginning. It lasts up to a day, and a rule then
// reaches up to a day further, and waits or joins for up to another. One more is for clock changes.
const reach_in_days = 6

// A gathering keeps its id when its time changes.
pub data Id { date: Date, name: Text }

pub data Gathering {
  id: Id,
  kind: Text,
  timing: Kind,
  start: Moment,
  moves: List<Move> = [],
  seasons: List<Season>,
}

// Whether a rule is for this gathering. One with no list of kinds is for every kind.
pub fn Gathering.matches(self, kinds: List<Text>?, season: Season) -> Bool {
  @seasons.has(season) and (if kinds is some(listed) { listed.has(@kind) } else { true })
}

pub fn Gathering.end(self) -> Moment { @start + 1m * @timing.lasts }

pub fn Gathering.protected(self) -> Period {
  Period { from: @start - 1m * @timing.quiet_before, to: @end() + 1m * @timing.quiet_after }
}

// The latest time that staff gave it, or else the one in the timetable or in a funeral's entry.
spec fn has_entered_time(mosque: Mosque, gathering: Gathering) -> Bool {
  id = gathering.id
  if mosque.entries.moves.get(id) is some(moves) and moves.last() is some(move) {
    return gathering.start == move.to
  }

  mosque.timetable.start(id.date, id.name) == gathering.start
    or (mosque.entries.funerals.get(id.date) is some(listed)
      and listed.any(funeral => funeral.name == id.name and funeral.start == gathering.start))
}

// Returns every gathering that could affect the building during `span`, in order of their starts.
pub fn around(mosque: Mosque, span: Period) -> List<Gathering> {
  claim every gathering in result { has_entered_time(mosque, gathering) }

  first = mosque.date_at(span.from)
  var found = List<Gathering>()
  for n in -reach_in_days..=time.days_between(first, mosque.date_at(span.to)) + reach_in_days {
    if first.plus_days(n) is some(date) { found.append(on_date(mosque, date)) }
  }

  found.sorted_by(gathering => gathering.start)
}

pub fn on_date(mosque: Mosque, date: Date) -> List<Gathering> {
  claim every gathering in result { has_entered_time(mosque, gathering) }

  timetabled(mosque, date) + funerals(mosque, date)
}

fn timetabled(mosque: Mosque, date: Date) -> List<Gathering> {
  var found = List<Gathering>()
  for name, timing in mosque.rules.gatherings {
    start = mosque.timetable.start(date, name) else continue
    gathering = with_entries(mosque.entries, Id { date, name }, name, timing, start)
    if gathering.seasons.has(timing.season) { found.push(gathering) }
  }

  found
}

fn funerals(mosque: Mosque, date: Date) -> List<Gathering> {
  listed = mosque.entries.funerals.get(date) else return []
  timing = mosque.rules.gatherings.get(rules.funeral) else panic("the rules have to describe one")
  var found = List<Gathering>()
  for funeral in listed {
    if funeral.is_canceled { continue }
    id = Id { date, name: funeral.name }
    found.push(with_entries(mosque.entries, id, rules.funeral, timing, funeral.start))
  }

  found
}

fn with_entries(
  entered: Entries,
  id: Id,
  kind: Str,
  timing: Kind,
  first_start: Moment,
) -> Gathering {
  moves = entered.moves.get(id) else []
  start = moves.last()?.to else first_start
  Gathering { id, kind, timing, start, moves, seasons: entered.seasons_of(id) }
}
