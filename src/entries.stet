// What staff have entered on top of the timetable.
import io
import json { Json }
import time { Date }
import ./clock_time { is_near, is_within_following }
import ./gatherings { Id }
import ./months { Ramadan, Season }
import ./problems { Problem }
import ./rules

// The first versions saved only delays, and then funerals too. They wrote none of these fields.
const later_fields: List<Text> = ["ramadans", "kept_seasons", "is_given", "after"]

pub type Entries {
  pub readonly moves: Map<Id, List<Move>> = Map(),
  pub readonly funerals: Map<Date, List<Funeral>> = Map(),
  pub ramadans: List<Ramadan> = [],
  // The seasons of gatherings that had already begun when a month's start was changed.
  pub kept_seasons: Set<(Id, Season)> = Set(),
}
  claim every id, listed in @moves {
    every move in listed { move.fits(id.date) }
  }
  claim every date, listed in @funerals {
    every funeral in listed { funeral.fits(date) }
  }

// A change to a gathering's start, and when it was entered. One that staff didn't give came from
// following: it holds equipment on as a delay does, but gives the gathering no time of its own.
pub data Move { from: Moment, to: Moment, entered: Moment, is_given: Bool = true }

pub fn Move.fits(self, date: Date) -> Bool {
  is_within_following(date, @from)
    and if @is_given { is_near(date, @to) } else { is_within_following(date, @to) }
}

// A canceled funeral stays listed, so that its name and its announcements aren't taken for
// another's. If it's `after` a prayer, `start` is the time that staff were first told, and counts
// only if that prayer is no longer held.
pub data Funeral { name: Text, start: Moment, is_canceled: Bool = false, after: Text? = none }

pub fn Funeral.fits(self, date: Date) -> Bool {
  if @after is none { is_near(date, @start) } else { is_within_following(date, @start) }
}

Entries is Json { is_saved = true }

pub fn Entries.new() -> Entries { Entries {} }

// Nothing that staff entered is lost. Each gathering's times are only added to, and each funeral
// keeps its place, its name and its first time, and stays canceled if it was.
pub spec fn Entries.keeps(self, earlier: Entries) -> Bool {
  @kept_seasons.has_all(earlier.kept_seasons)
    and every id, was in earlier.moves {
      @moves.get(id) is some(listed) and was.is_prefix_of(listed)
    }
    and every date, was in earlier.funerals {
      @funerals.get(date) is some(listed) and was.size <= listed.size and every i, funeral in was {
        listed[i] == funeral or listed[i] == Funeral { ..funeral, is_canceled: true }
      }
    }
}

// The latest time that staff gave a gathering.
pub fn Entries.given_time(self, id: Id) -> Moment? {
  claim (result is none) == every move in @moves.get(id) else [] { not move.is_given }
  claim if result is some(given) { is_near(id.date, given) }

  (try @moves.get(id)).last_where(move => move.is_given)?.to
}

pub fn Entries.add_move(edit self, id: Id, move: Move) {
  proved require move.fits(id.date)
  claim @moves.get(id) == ((old @moves).get(id) else []) + [move]
  claim every other: Id { other == id or @moves.get(other) == (old @moves).get(other) }
  claim identical(self, Entries { ..old self, moves: @moves })
  claim every each: Id {
    @given_time(each)
      == if each == id and move.is_given { move.to } else { (old self).given_time(each) }
  }

  @moves.get_or_insert(id, []).push(move)
}

pub fn Entries.funeral_after(self, date: Date, prayer: Str) -> read Funeral? {
  claim (result is none) == every funeral in @funerals.get(date) else [] {
    funeral.is_canceled or funeral.after != prayer
  }

  claim if result is some(found) {
    (@funerals.get(date) else []).has(found) and found.after == prayer and not found.is_canceled
  }

  (try @funerals.get(date)).first_where(each => each.after == prayer and not each.is_canceled)
}

// Returns the funeral's name.
pub fn Entries.add_funeral(edit self, date: Date, start: Moment, after: Text? = none) -> Text {
  proved require if after is none { is_near(date, start) } else { is_within_following(date, start) }
  claim @funerals.get(date)
    == ((old @funerals).get(date) else []) + [Funeral { name: result, start, after }]
  claim every other: Date {
    other == date or @funerals.get(other) == (old @funerals).get(other)
  }

  claim identical(self, Entries { ..old self, funerals: @funerals })

  edit listed = @funerals.get_or_insert(date, [])
  name = "{rules.funeral}-{listed.size + 1}"
  listed.push(Funeral { name, start, after })
  name
}

pub fn Entries.cancel_funeral(edit self, date: Date, name: Str) {
  claim if succeeds {
    @funerals.get(date) is some(now) and any each in now { each.name == name and each.is_canceled }
  }

  claim @keeps(old self)
  claim identical(self, Entries { ..old self, funerals: @funerals })

  claim every other: Date {
    other == date or @funerals.get(other) == (old @funerals).get(other)
  }

  // No other funeral is canceled with it.
  claim every day, was in old @funerals {
    every i, each in was {
      (day == date and each.name == name) or @funerals.get(day)?.get(i) == each
    }
  }

  missing = Problem("staff have added no {name} on {date}")
  edit listed = @funerals.get(date) else fail missing
  edit funeral = listed.first_where(each => each.name == name) else fail missing
  funeral.is_canceled = true
}

// A gathering has the seasons of its date, and any that it had when a month's start was changed.
pub spec fn Entries.gives_season(self, id: Id, season: Season) -> Bool {
  months.is_in_season(season, id.date, @ramadans) or @kept_seasons.has((id, season))
}

pub fn Entries.seasons_of(self, id: Id) -> List<Season> {
  claim never panics
  claim every season: Season { result.has(season) == @gives_season(id, season) }

  Season.all.filter(season => season.has(id.date, @ramadans) or @kept_seasons.has((id, season)))
}

pub fn Entries.load(file: Path) -> Entries {
  // What was saved is read back whole, and nothing but a missing file counts as empty.
  claim every io.read(_) returned bytes {
    every written: Entries {
      if json.spells(bytes, written) { succeeds and result == written }
    }
  }

  claim every io.read(_) failed problem { problem.reason is :missing or fails }

  saved = io.read(file) catch io.Error { reason: :missing, .. } { return Entries {} }
  decode(saved) catch e { fail Problem("{e}").in_file(file) }
}

fn decode(saved: [u8]) -> Entries {
  decoded = json.decode_strict<Entries>(saved)
  check_nothing_is_missing(saved)
  decoded
}

// The reader gives a missing field its default, which would drop what staff had entered.
fn check_nothing_is_missing(saved: [u8]) {
  whole = json.parse(saved)
  check_has(whole.root(), ["moves"])
  if later_fields.any(name => saved.contains("\"{name}\":")) {
    check_has(whole.root(), ["funerals", "ramadans", "kept_seasons"])
  }

  funerals = whole.root().get("funerals") else return
  for date in funerals.entries() {
    for funeral in date.value.items() { check_has(funeral, ["is_canceled"]) }
  }
}

fn check_has(object: json.Node, names: [Str]) {
  for name in names {
    if not object.at(name).has_value() { fail object.at(name).error("is needed") }
  }
}

pub fn Entries.save(self, file: Path) {
  claim if succeeds {
    any io.save(_, bytes, durable) returned _ { durable and json.spells(bytes, self) }
  }

  io.save(file, json.encode(self))
}
