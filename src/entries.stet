// What staff have entered on top of the timetable.
import io
import json { Json }
import time { Date }
import ./clock_time { is_near }
import ./gatherings { Id }
import ./months { Ramadan, Season }
import ./problems { Problem }
import ./rules

pub type Entries {
  pub readonly moves: Map<Id, List<Move>> = Map(),
  pub readonly funerals: Map<Date, List<Funeral>> = Map(),
  pub ramadans: List<Ramadan> = [],
  // The seasons of gatherings that had already begun when a month's start was changed.
  pub kept_seasons: Set<(Id, Season)> = Set(),
}
  claim every id, listed in @moves {
    every move in listed { is_near(id.date, move.from) and is_near(id.date, move.to) }
  }
  claim every date, listed in @funerals {
    every funeral in listed { is_near(date, funeral.start) }
  }

// A change to a gathering's start, and when it was entered.
pub data Move { from: Moment, to: Moment, entered: Moment }

// A canceled funeral stays listed, so that its name and its announcements aren't taken for
// another's.
pub data Funeral { name: Text, start: Moment, is_canceled: Bool = false }

Entries is Json { is_saved = true }

pub fn Entries.new() -> Entries { Entries {} }

pub fn Entries.add_move(edit self, id: Id, move: Move) {
  proved require is_near(id.date, move.from) and is_near(id.date, move.to)

  @moves.get_or_insert(id, []).push(move)
}

// Returns the funeral's name.
pub fn Entries.add_funeral(edit self, date: Date, start: Moment) -> Text {
  proved require is_near(date, start)

  edit listed = @funerals.get_or_insert(date, [])
  name = "{rules.funeral}-{listed.size + 1}"
  listed.push(Funeral { name, start })
  name
}

pub fn Entries.cancel_funeral(edit self, date: Date, name: Str) {
  missing = Problem("staff have added no {name} on {date}")
  edit listed = @funerals.get(date) else fail missing
  edit funeral = listed.first_where(each => each.name == name) else fail missing
  funeral.is_canceled = true
}

// A gathering has the seasons of its date, and any that it had when a month's start was changed.
pub spec fn Entries.gives_season(self, id: Id, season: Season) -> Bool {
  months.is_in_season(season, id.date, @ramadans) or @kept_seasons.has((id, season))
}

pub fn Entries.seasons_of(self, id: Id) -> List<Season> {
  claim never panics
  claim every season: Season { result.has(season) == @gives_season(id, season) }

  Season.all.filter(season => season.has(id.date, @ramadans) or @kept_seasons.has((id, season)))
}

pub fn Entries.load(file: Path) -> Entries {
  // What was saved is read back whole, and nothing but a missing file counts as empty.
  claim every io.read(_) returned bytes {
    every written: Entries {
      if json.spells(bytes, written) { succeeds and result == written }
    }
  }

  claim every io.read(_) failed problem { problem.reason is :missing or fails }

  saved = io.read(file) catch io.Error { reason: :missing, .. } { return Entries {} }
  json.decode<Entries>(saved) catch e { fail Problem("{e}").in_file(file) }
}

pub fn Entries.save(self, file: Path) {
  claim if succeeds {
    any io.save(_, bytes, durable) returned _ { durable and json.spells(bytes, self) }
  }

  io.save(file, json.encode(self))
}
