// What staff have entered on top of the timetable.
//
// Each time is kept as a Reading and as a Moment. The reading governs, since it's what the mosque's
// clocks showed, and outlasts a corrected time zone. The moment is what that means in the daemon's
// zone, and is what plans go by. It's saved too, but `Entries.load` works it out afresh.
import io
import json { Json }
import time { Date }
import zone { Zone }
import ./clock_time { Reading, is_near, is_within_following }
import ./gatherings { Id }
import ./months { Ramadan, Season }
import ./old_entries
import ./problems { Problem }
import ./rules

// No saved field has a default, since a damaged file that had lost it would then be read as sound.
pub type Entries {
  pub readonly moves: Map<Id, List<Move>>,
  pub readonly funerals: Map<Date, List<Funeral>>,
  pub ramadans: List<Ramadan>,
  // The seasons of gatherings that had already begun when a month's start was changed.
  pub kept_seasons: Set<(Id, Season)>,
}
  claim every id, listed in @moves {
    every move in listed { move.fits(id.date) }
  }
  claim every date, listed in @funerals {
    every funeral in listed { funeral.fits(date) }
  }

// A change to a gathering's start, and when it was entered. One that staff didn't give came from
// following: it holds equipment on as a delay does, but gives the gathering no time of its own.
pub data Move {
  from: Moment,
  to: Moment,
  entered: Moment,
  is_given: Bool,
  from_reading: Reading,
  to_reading: Reading,
}

pub fn Move.new(local: Zone, from: Moment, to: Moment, entered: Moment, is_given: Bool) -> Move {
  Move {
    from,
    to,
    entered,
    is_given,
    from_reading: Reading(local, from),
    to_reading: Reading(local, to),
  }
}

// `entered` keeps its distance from the old start, so the same equipment is held on.
fn Move.in_zone(self, local: Zone) -> Move {
  from = @from_reading.moment_in(local)
  Move { ..self, from, to: @to_reading.moment_in(local), entered: from + (@entered - @from) }
}

pub fn Move.fits(self, date: Date) -> Bool {
  is_within_following(date, @from)
    and if @is_given { is_near(date, @to) } else { is_within_following(date, @to) }
}

// A canceled funeral stays listed, so that its name and its announcements aren't taken for
// another's. If it's `after` a prayer, `start` is the time that staff were first told, and counts
// only if that prayer is no longer held.
pub data Funeral { name: Text, start: Moment, is_canceled: Bool, after: Text?, reading: Reading }

pub fn Funeral.new(local: Zone, name: Text, start: Moment, after: Text?) -> Funeral {
  Funeral { name, start, is_canceled: false, after, reading: Reading(local, start) }
}

fn Funeral.in_zone(self, local: Zone) -> Funeral {
  Funeral { ..self, start: @reading.moment_in(local) }
}

pub fn Funeral.fits(self, date: Date) -> Bool {
  if @after is none { is_near(date, @start) } else { is_within_following(date, @start) }
}

Entries is Json { is_saved = true }

// The file keeps the names that these were first saved under.
Move is Json {
  from_reading as "from_clock"
  to_reading as "to_clock"
}

Funeral is Json { reading as "clock" }

pub fn Entries.new() -> Entries {
  Entries { moves: Map(), funerals: Map(), ramadans: [], kept_seasons: Set() }
}

// Fails if a time is days from the date that it's listed under.
pub fn Entries.checked(
  take moves: Map<Id, List<Move>>,
  take funerals: Map<Date, List<Funeral>>,
  take ramadans: List<Ramadan>,
  take kept_seasons: Set<(Id, Season)>,
) -> Entries {
  claim if succeeds {
    identical(result.moves, old moves)
      and identical(result.funerals, old funerals)
      and result.ramadans == old ramadans
      and identical(result.kept_seasons, old kept_seasons)
  }

  for id, listed in moves {
    if not listed.all(move => move.fits(id.date)) {
      fail Problem("a time for {id.name} is days from {id.date}")
    }
  }

  for date, listed in funerals {
    if not listed.all(funeral => funeral.fits(date)) {
      fail Problem("a time for a funeral is days from {date}")
    }
  }

  Entries { moves, funerals, ramadans, kept_seasons }
}

spec fn are_same_moves(before: [Move], after: [Move], local: Zone) -> Bool {
  after.size == before.size and every i, move in after {
    move == Move { ..before[i], from: move.from, to: move.to, entered: move.entered }
      and move.from_reading.may_mean(local, move.from)
      and move.to_reading.may_mean(local, move.to)
  }
}

spec fn are_same_funerals(before: [Funeral], after: [Funeral], local: Zone) -> Bool {
  after.size == before.size and every i, funeral in after {
    funeral == Funeral { ..before[i], start: funeral.start }
      and funeral.reading.may_mean(local, funeral.start)
  }
}

// Puts each time at the moment when this zone's clocks show it.
fn Entries.in_zone(self, local: Zone) -> Entries {
  claim if succeeds {
    every id, was in @moves {
      result.moves.get(id) is some(listed) and are_same_moves(was, listed, local)
    }
  }

  claim if succeeds {
    every date, was in @funerals {
      result.funerals.get(date) is some(listed) and are_same_funerals(was, listed, local)
    }
  }

  claim if succeeds {
    result.ramadans == @ramadans and identical(result.kept_seasons, @kept_seasons)
  }

  var moves = Map<Id, List<Move>>(), funerals = Map<Date, List<Funeral>>()
  for id, listed in @moves {
    invariant every each, was in @moves {
      _rest.has(each) or (moves.get(each) is some(done) and are_same_moves(was, done, local))
    }

    moves[id] = listed.map(move => move.in_zone(local))
  }

  for date, listed in @funerals {
    invariant every day, was in @funerals {
      _rest.has(day) or (funerals.get(day) is some(done) and are_same_funerals(was, done, local))
    }

    funerals[date] = listed.map(funeral => funeral.in_zone(local))
  }

  Entries.checked(moves, funerals, @ramadans, @kept_seasons)
}

// Nothing that staff entered is lost. Each gathering's times are only added to, and each funeral
// keeps its place, its name and its first time, and stays canceled if it was.
pub spec fn Entries.keeps(self, earlier: Entries) -> Bool {
  @kept_seasons.has_all(earlier.kept_seasons)
    and every id, was in earlier.moves {
      @moves.get(id) is some(listed) and was.is_prefix_of(listed)
    }
    and every date, was in earlier.funerals {
      @funerals.get(date) is some(listed) and was.size <= listed.size and every i, funeral in was {
        listed[i] == funeral or listed[i] == Funeral { ..funeral, is_canceled: true }
      }
    }
}

// The latest time that staff gave a gathering.
pub fn Entries.given_time(self, id: Id) -> Moment? {
  claim (result is none) == every move in @moves.get(id) else [] { not move.is_given }
  claim if result is some(given) { is_near(id.date, given) }

  (try @moves.get(id)).last_where(move => move.is_given)?.to
}

// That time as staff gave it, which the clocks may since have come to skip.
pub fn Entries.given_reading(self, id: Id) -> Reading? {
  (try @moves.get(id)).last_where(move => move.is_given)?.to_reading
}

pub fn Entries.add_move(edit self, id: Id, move: Move) {
  proved require move.fits(id.date)
  claim @moves.get(id) == ((old @moves).get(id) else []) + [move]
  claim every other: Id { other == id or @moves.get(other) == (old @moves).get(other) }
  claim identical(self, Entries { ..old self, moves: @moves })
  claim every each: Id {
    @given_time(each)
      == if each == id and move.is_given { move.to } else { (old self).given_time(each) }
  }

  @moves.get_or_insert(id, []).push(move)
}

pub fn Entries.funeral_after(self, date: Date, prayer: Str) -> read Funeral? {
  claim (result is none) == every funeral in @funerals.get(date) else [] {
    funeral.is_canceled or funeral.after != prayer
  }

  claim if result is some(found) {
    (@funerals.get(date) else []).has(found) and found.after == prayer and not found.is_canceled
  }

  (try @funerals.get(date)).first_where(each => each.after == prayer and not each.is_canceled)
}

// Returns the funeral's name.
pub fn Entries.add_funeral(
  edit self,
  local: Zone,
  date: Date,
  start: Moment,
  after: Text? = none,
) -> Text {
  proved require if after is none { is_near(date, start) } else { is_within_following(date, start) }
  claim @funerals.get(date)
    == ((old @funerals).get(date) else [])
      + [Funeral { name: result, start, is_canceled: false, after, reading: Reading(local, start) }]
  claim every other: Date {
    other == date or @funerals.get(other) == (old @funerals).get(other)
  }

  claim identical(self, Entries { ..old self, funerals: @funerals })

  edit listed = @funerals.get_or_insert(date, [])
  name = "{rules.funeral}-{listed.size + 1}"
  listed.push(Funeral(local, name, start, after))
  name
}

pub fn Entries.cancel_funeral(edit self, date: Date, name: Str) {
  claim if succeeds {
    @funerals.get(date) is some(now) and any each in now { each.name == name and each.is_canceled }
  }

  claim @keeps(old self)
  claim identical(self, Entries { ..old self, funerals: @funerals })

  claim every other: Date {
    other == date or @funerals.get(other) == (old @funerals).get(other)
  }

  // No other funeral is canceled with it.
  claim every day, was in old @funerals {
    every i, each in was {
      (day == date and each.name == name) or @funerals.get(day)?.get(i) == each
    }
  }

  missing = Problem("staff have added no {name} on {date}")
  edit listed = @funerals.get(date) else fail missing
  edit funeral = listed.first_where(each => each.name == name) else fail missing
  funeral.is_canceled = true
}

// A gathering has the seasons of its date, and any that it had when a month's start was changed.
pub spec fn Entries.gives_season(self, id: Id, season: Season) -> Bool {
  months.is_in_season(season, id.date, @ramadans) or @kept_seasons.has((id, season))
}

pub fn Entries.seasons_of(self, id: Id) -> List<Season> {
  claim never panics
  claim every season: Season { result.has(season) == @gives_season(id, season) }

  Season.all.filter(season => season.has(id.date, @ramadans) or @kept_seasons.has((id, season)))
}

// The time zone may have been corrected since they were saved, so each moment comes from its
// reading.
pub fn Entries.load(file: Path, local: Zone) -> Entries {
  claim if succeeds {
    last read_as_saved returned found
      and last Entries.in_zone(asked, zone_used) returned moved
      and identical(asked, found)
      and identical(zone_used, local)
      and identical(result, moved)
  }

  saved = read_as_saved(file, local)
  saved.in_zone(local) catch problem { fail problem.in_file(file) }
}

// Its moments may be another zone's. An earlier version's times count as entered in the zone
// `local`.
fn read_as_saved(file: Path, local: Zone) -> Entries {
  // What was saved is read back whole, and nothing but a missing file counts as empty.
  claim every io.read(_) returned bytes {
    every written: Entries {
      if json.spells(bytes, written) { succeeds and result == written }
    }
  }

  claim every io.read(_) failed problem { problem.reason is :missing or fails }

  saved = io.read(file) catch io.Error { reason: :missing, .. } { return Entries() }
  decode(saved, local) catch e { fail Problem("{e}").in_file(file) }
}

fn decode(saved: [u8], local: Zone) -> Entries {
  json.decode_strict<Entries>(saved) catch e {
    // A damaged file in today's layout isn't tried as an older one, which would blame a sound
    // field.
    layout = old_entries.layout_of(saved)
    if layout is :with_readings { fail e }
    old_entries.decode(saved, layout, local)
  }
}

pub fn Entries.save(self, file: Path) {
  claim if succeeds {
    any io.save(_, bytes, durable) returned _ { durable and json.spells(bytes, self) }
  }

  io.save(file, json.encode(self))
}
