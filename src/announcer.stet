// Makes announcements, one at a time, and keeps the record that stops a planned one from being made
// twice.
import io
import json { Json }
import ./announcements { Occasion }
import ./commands { Commands }
import ./gatherings { Gathering, is_held }
import ./mosque { Mosque }
import ./problems { Problem }

// Nothing is ever dropped from this, since a clock that's set back could bring any date round
// again.
data Record { made: Set<Occasion> }

Record is Json { is_saved = true }

pub type Announcer {
  file: Path,
  pub readonly made: Set<Occasion>,
  // The one that's playing, as the log and staff are told it.
  playing: Text? = none,
}

pub fn Announcer.load(file: Path) -> Announcer {
  // What was saved is read back whole, and nothing but a missing file counts as empty.
  claim every io.read(_) returned bytes {
    every written: Record {
      if json.spells(bytes, written) { succeeds and result.made == written.made }
    }
  }

  claim every io.read(_) failed problem { problem.reason is :missing or fails }

  saved = io.read(file) catch io.Error { reason: :missing, .. } {
    return Announcer { file, made: Set() }
  }

  record = json.decode_strict<Record>(saved) catch e { fail Problem("{e}").in_file(file) }
  Announcer { file, made: record.made }
}

fn save(file: Path, record: Record) {
  claim if succeeds {
    any io.save(_, bytes, durable) returned _ { durable and json.spells(bytes, record) }
  }

  io.save(file, json.encode(record))
}

// Begins the first announcement that's due, unless one is still playing.
pub fn Announcer.follow_plan(edit self, edit programs: Commands, mosque: Mosque) {
  // By the latest reading of the clock, a routine announcement is outside every protected period.
  claim before Commands.announce(_, begun) {
    last Clock.now returned moment
      and (not begun.rule.is_routine or every gathering: Gathering {
        not (is_held(mosque, gathering) and announcements.is_protected(gathering, moment))
      })
  }

  // It's one of the mosque's own, for a gathering that's held, and its time has come.
  claim before Commands.announce(_, begun) {
    any gathering: Gathering {
      is_held(mosque, gathering)
        and announcements.is_cue_for(begun, mosque.rules.announcements, gathering)
    }
  }

  claim before Commands.announce(_, begun) {
    last Clock.now returned moment and begun.window.has(moment)
  }

  // It's new, it's on the disk before it begins, and it's never forgotten.
  claim before Commands.announce(_, begun) { not (old @made).has(begun.occasion) }
  claim before Commands.announce(_, begun) {
    any save(_, saved) returned _ { saved.made.has(begun.occasion) }
  }

  claim before save(_, saved) { saved.made.has_all(old @made) }
  claim every Commands.announce(_, begun) returned _ { @made.has(begun.occasion) }
  claim @made.has_all(old @made)

  // It begins one only if none is playing, and that one then counts as playing.
  claim Commands.announce.calls.size <= 1
  claim before Commands.announce(_, _) { old @playing is none }
  claim (@playing is none) == (old @playing is none and Commands.announce never called)

  if @playing is not none { return }
  now = Clock.now()
  all = gatherings.near(mosque, now)
  cues = announcements.cues(mosque.rules.announcements, all)
  cue = cues.first_where(each => each.may_begin(all, @made, now)) else return

  // It's recorded first, so a crash may lose an announcement, but can't repeat one.
  var record = Record { made: @made }
  record.made.add(cue.occasion)
  save(@file, record) catch e {
    Log.line("not announcing {cue.occasion}, since it couldn't be recorded: {e}")
    return
  }

  // On a slow disk, a protected period may have begun during the save.
  later = Clock.now()
  if not cue.may_begin(gatherings.near(mosque, later), @made, later) {
    Log.line("not announcing {cue.occasion} now, since recording it took too long")
    return
  }

  programs.announce(cue)
  @made = record.made
  @playing = "{cue.occasion}"
  Log.line("announcing {cue.occasion}")
}

// Begins an announcement that staff asked for, or refuses it. Nothing is queued or recorded, so it
// can't play later, or stand in for a planned one.
pub fn Announcer.play_by_hand(edit self, edit programs: Commands, mosque: Mosque, name: Str) {
  // By the latest reading of the clock, a routine announcement is outside every protected period.
  claim before Commands.announce_by_hand(_, begun) {
    last Clock.now returned moment
      and (not begun.is_routine or every held: Gathering {
        not (is_held(mosque, held) and announcements.is_protected(held, moment))
      })
  }

  // It's the one that was named, and begins just once, unless it's refused.
  claim before Commands.announce_by_hand(_, begun) { mosque.rules.announcements.get(name) == begun }
  claim Commands.announce_by_hand.calls.size == if succeeds { 1 } else { 0 }

  // It talks over no other, and keeps the others waiting.
  claim before Commands.announce_by_hand(_, _) { old @playing is none }
  claim if succeeds { @playing is not none }

  // It doesn't count as a planned one, and a refusal leaves nothing that could play later.
  claim identical(@made, old @made)
  claim if fails { @playing == old @playing }

  rule = mosque.rules.announcements.get(name) else fail unknown(mosque, name)
  if @playing is some(other) { fail Problem("{other} is still playing") }
  now = Clock.now()
  nearby = gatherings.near(mosque, now)
  if announcements.held_back_by(rule, nearby, now) is some(gathering) {
    protected = gathering.protected()
    period = "from {mosque.clock(protected.from)} to {mosque.clock(protected.to)}"
    fail Problem("{name} is routine, and {gathering.id.name} is protected {period}")
  }

  programs.announce_by_hand(rule, now)
  @playing = name
}

fn unknown(mosque: Mosque, name: Str) -> Problem {
  known = mosque.rules.announcements.keys()
  names = if known.is_empty() { "none" } else { known.join(", ") }
  Problem("there's no announcement named {name} in the rules, which have {names}")
}

// One that failed isn't tried again, since some of it may have been heard.
pub fn Announcer.finish(edit self, failure: LogLine?) {
  played = @playing.take() else panic("it was noted when it began")
  if failure is some(reason) { Log.line("the command to announce {played} {reason}") }
}
