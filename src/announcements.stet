// When each announcement may begin.
import json { Json }
import ./gatherings { Gathering }
import ./periods { Period }
import ./rules { Announcement }

// A program takes a moment to start, so none is started this close to a protected period.
const start_margin = 2s

// One announcement for one gathering. It has no time in it, so a changed time can't make it new.
pub data Occasion { gathering: gatherings.Id, announcement: Text }

Occasion is Json

pub Occasion is Shown {
  fn text(self) -> Text { "{@announcement} for {@gathering.name}" }
}

// An announcement that may begin during `window`.
pub data Cue { occasion: Occasion, rule: Announcement, gathering_start: Moment, window: Period }

fn window(rule: Announcement, gathering: Gathering) -> Period {
  due = match rule.when {
    :before(minutes) => gathering.start - 1m * minutes
    :after(minutes) => gathering.end() + 1m * minutes
  }

  // It has all of the minute in which it's due, even if it can't wait.
  limit = due + 1m * (rule.max_wait + 1)
  Period { from: due, to: if due < gathering.start { min(limit, gathering.start) } else { limit } }
}

// Whether `cue` is one of the rules' announcements for this gathering. It's known by the rule's
// name and the gathering's id alone, and can't begin before it's due or once it has waited too
// long.
pub spec fn is_cue_for(
  cue: Cue,
  announcements: Map<Text, Announcement>,
  gathering: Gathering,
) -> Bool {
  due = match cue.rule.when {
    :before(minutes) => gathering.start - 1m * minutes
    :after(minutes) => gathering.start + 1m * gathering.timing.lasts + 1m * minutes
  }

  cue.occasion.gathering == gathering.id
    and announcements.get(cue.occasion.announcement) == cue.rule
    and gathering.matches(cue.rule.kinds, cue.rule.season)
    and cue.window.from == due
    and cue.window.to <= due + 1m * (cue.rule.max_wait + 1)
}

// Returns the announcements for these gatherings, in the order that they fall due.
pub fn cues(announcements: Map<Text, Announcement>, all: [Gathering]) -> List<Cue> {
  claim every cue in result {
    any gathering in all { is_cue_for(cue, announcements, gathering) }
  }

  // None is left out.
  claim every gathering in all {
    every name, rule in announcements {
      if gathering.matches(rule.kinds, rule.season) {
        any cue in result {
          cue.occasion.announcement == name and is_cue_for(cue, announcements, gathering)
        }
      }
    }
  }

  var found = List<Cue>()
  for gathering in all {
    for name, rule in announcements {
      if not gathering.matches(rule.kinds, rule.season) { continue }
      found.push(Cue {
        occasion: Occasion { gathering: gathering.id, announcement: name },
        rule,
        gathering_start: gathering.start,
        window: window(rule, gathering),
      })
    }
  }

  found.sorted_by(cue => cue.window.from)
}

fn quiet_period(gathering: Gathering) -> Period {
  protected = gathering.protected()
  Period { from: protected.from - start_margin, to: protected.to }
}

// Written from the rule, apart from the code that plans around it.
pub spec fn is_protected(gathering: Gathering, moment: Moment) -> Bool {
  timing = gathering.timing
  gathering.start - 1m * timing.quiet_before
    <= moment
    < gathering.start + 1m * (timing.lasts + timing.quiet_after)
}

// Returns a gathering for whose sake the announcement may not begin now. This alone decides that,
// whether it's planned or by hand.
pub fn held_back_by(rule: Announcement, all: [Gathering], now: Moment) -> read Gathering? {
  if not rule.is_routine { return none }
  all.first_where(gathering => quiet_period(gathering).has(now))
}

pub fn Cue.may_begin(self, all: [Gathering], made: Set<Occasion>, now: Moment) -> Bool {
  claim if result { not made.has(@occasion) }
  claim if result and @rule.is_routine {
    every gathering in all { not is_protected(gathering, now) }
  }

  // Nothing else holds back one that's due.
  claim if @window.has(now)
      and not made.has(@occasion)
      and not all.any(gathering => quiet_period(gathering).has(now)) {
    result
  }

  @window.has(now) and not made.has(@occasion) and held_back_by(@rule, all, now) is none
}

// For the printed plan. Returns the first moment from `now` on at which it may begin, or none if it
// has to be skipped.
pub fn Cue.next_chance(self, all: [Gathering], now: Moment) -> Moment? {
  // The plan says that it begins now just when the daemon would begin it.
  claim (result == now) == (@window.has(now) and held_back_by(@rule, all, now) is none)

  earliest = max(now, @window.from)
  chance = if @rule.is_routine {
    periods.first_free(all.map(gathering => quiet_period(gathering)), earliest)
  } else {
    earliest
  }

  if chance < @window.to { chance } else { none }
}
