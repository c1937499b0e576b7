// Which gatherings take place, and when.
import time { Date }
import ./entries { Move }
import ./mosque { Mosque }
import ./periods { Period }
import ./rules { Kind }

// A gathering starts within two days of its date's beginning. It lasts up to a day, and a rule then
// reaches up to a day further, and waits or joins for up to another. One more is for clock changes.
const reach_in_days = 6

// A gathering keeps its id when its time changes.
pub data Id { date: Date, name: Text }

pub data Gathering { id: Id, kind: Text, timing: Kind, start: Moment, moves: List<Move> = [] }

pub fn Gathering.end(self) -> Moment { @start + 1m * @timing.lasts }

pub fn Gathering.protected(self) -> Period {
  Period { from: @start - 1m * @timing.quiet_before, to: @end() + 1m * @timing.quiet_after }
}

// Returns every gathering that could affect the building during `span`, in order of their starts.
pub fn around(mosque: Mosque, span: Period) -> List<Gathering> {
  first = mosque.date_at(span.from)
  var found = List<Gathering>()
  for n in -reach_in_days..=time.days_between(first, mosque.date_at(span.to)) + reach_in_days {
    if first.plus_days(n) is some(date) { found.append(on_date(mosque, date)) }
  }

  found.sorted_by(gathering => gathering.start)
}

pub fn on_date(mosque: Mosque, date: Date) -> List<Gathering> {
  (timetabled(mosque, date) + funerals(mosque, date)).map(
    gathering => with_moves(mosque, gathering)
  )
}

fn timetabled(mosque: Mosque, date: Date) -> List<Gathering> {
  var found = List<Gathering>()
  for name, timing in mosque.rules.gatherings {
    start = mosque.timetable.start(date, name) else continue
    found.push(Gathering { id: Id { date, name }, kind: name, timing, start })
  }

  found
}

fn funerals(mosque: Mosque, date: Date) -> List<Gathering> {
  listed = mosque.entries.funerals.get(date) else return []
  timing = mosque.rules.gatherings.get(rules.funeral) else panic("the rules have to describe one")
  listed.filter(funeral => not funeral.is_canceled).map(funeral => Gathering {
    id: Id { date, name: funeral.name },
    kind: rules.funeral,
    timing,
    start: funeral.start,
  })
}

fn with_moves(mosque: Mosque, take gathering: Gathering) -> Gathering {
  moves = mosque.entries.moves.get(gathering.id) else return gathering
  Gathering { ..gathering, start: moves.last()?.to else gathering.start, moves }
}
