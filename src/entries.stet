// What staff have entered on top of the timetable.
import io
import json { Json }
import time { Date }
import ./gatherings { Id }
import ./months { Ramadan, Season }
import ./problems { Problem }

pub data Entries {
  moves: Map<Id, List<Move>> = Map(),
  funerals: Map<Date, List<Funeral>> = Map(),
  ramadans: List<Ramadan> = [],
  // The seasons of gatherings that had already begun when a month's start was changed.
  kept_seasons: Set<(Id, Season)> = Set(),
}

// A change to a gathering's start, and when it was entered.
pub data Move { from: Moment, to: Moment, entered: Moment }

// A canceled funeral stays listed, so that its name and its announcements aren't taken for
// another's.
pub data Funeral { name: Text, start: Moment, is_canceled: Bool = false }

Entries is Json { is_saved = true }

// A gathering has the seasons of its date, and any that it had when a month's start was changed.
pub spec fn Entries.gives_season(self, id: Id, season: Season) -> Bool {
  months.is_in_season(season, id.date, @ramadans) or @kept_seasons.has((id, season))
}

pub fn Entries.seasons_of(self, id: Id) -> List<Season> {
  claim never panics
  claim every season: Season { result.has(season) == @gives_season(id, season) }

  Season.all.filter(season => season.has(id.date, @ramadans) or @kept_seasons.has((id, season)))
}

pub fn Entries.load(file: Path) -> Entries {
  saved = io.read(file) catch io.Error { reason: :missing, .. } { return Entries {} }
  json.decode<Entries>(saved) catch e { fail Problem("{e}").in_file(file) }
}

pub fn Entries.save(self, file: Path) { io.save(file, json.encode(self)) }
