// When a piece of equipment runs.
import ./gatherings { Gathering, is_held }
import ./mosque { Mosque }
import ./periods { Period }
import ./rules { Equipment, Minutes, Need }

// Whether any gathering that's held needs the equipment now, or will within that many minutes.
// Written from the rule, apart from the code that plans for it.
pub spec fn is_needed(mosque: Mosque, equipment: Equipment, now: Moment, minutes: Minutes) -> Bool {
  any gathering: Gathering {
    is_held(mosque, gathering) and any need in equipment.needs {
      gathering.matches(need.kinds, need.season) and has_need(gathering, need, now, minutes)
    }
  }
}

spec fn has_need(gathering: Gathering, need: Need, now: Moment, minutes: Minutes) -> Bool {
  lead = 1m * need.before
  tail = 1m * (gathering.timing.lasts + need.after)

  // A need that had begun when the time was changed carries on until the new end.
  now < gathering.start + tail
    and ((gathering.start - lead) - now <= 1m * minutes or any move in gathering.moves {
      move.from - lead <= move.entered < move.from + tail
        and (move.from - lead) - now <= 1m * minutes
    })
}

fn around_start(need: Need, gathering: Gathering, start: Moment) -> Period {
  Period { from: start - 1m * need.before, to: start + 1m * (gathering.timing.lasts + need.after) }
}

fn needed_period(need: Need, gathering: Gathering) -> Period {
  claim never panics
  claim result.covers(around_start(need, gathering, gathering.start))
  claim every now: Moment {
    every minutes: Minutes {
      has_need(gathering, need, now, minutes)
        == (now < result.to and result.from - now <= 1m * minutes)
    }
  }

  var period = around_start(need, gathering, gathering.start)

  // If its time was changed once the equipment was on for it, then people are there and waiting.
  for at, move in gathering.moves {
    invariant every done in gathering.moves[..at] {
      if around_start(need, gathering, done.from).has(done.entered) {
        period.from <= done.from - 1m * need.before
      }
    }

    invariant period.from == gathering.start - 1m * need.before or any done in gathering.moves {
      around_start(need, gathering, done.from).has(done.entered)
        and period.from == done.from - 1m * need.before
    }

    was = around_start(need, gathering, move.from)
    if was.has(move.entered) { period.from = min(period.from, was.from) }
  }

  period
}

fn needed_periods(equipment: Equipment, all: [Gathering]) -> List<Period> {
  claim every gathering in all {
    every need in equipment.needs {
      if gathering.matches(need.kinds, need.season) { result.has(needed_period(need, gathering)) }
    }
  }

  claim every period in result {
    any gathering in all {
      any need in equipment.needs {
        gathering.matches(need.kinds, need.season) and period == needed_period(need, gathering)
      }
    }
  }

  var needed = List<Period>()
  for gathering in all {
    for need in equipment.needs {
      if gathering.matches(need.kinds, need.season) { needed.push(needed_period(need, gathering)) }
    }
  }

  needed
}

// Returns the periods in which it runs, in order, leaving out those that are over.
pub fn runs(equipment: Equipment, all: [Gathering], now: Moment, is_on: Bool) -> List<Period> {
  var needed = needed_periods(equipment, all)

  // A change of plan mustn't switch it off when it's about to be needed again.
  if is_on { needed.push(Period { from: now, to: now }) }
  periods.join(needed, 1m * equipment.join_within).filter(run => run.to > now)
}

pub fn should_be_on(equipment: Equipment, all: [Gathering], now: Moment, is_on: Bool) -> Bool {
  // It's on while any gathering needs it.
  claim every period in needed_periods(equipment, all) {
    if period.has(now) { result }
  }

  // It isn't switched off if a gathering is about to need it.
  claim every period in needed_periods(equipment, all) {
    if is_on and now < period.to and period.from - now <= 1m * equipment.join_within { result }
  }

  // Otherwise it goes off.
  claim if result {
    periods.is_soon_in(needed_periods(equipment, all), now, 1m * equipment.join_within)
  }

  runs(equipment, all, now, is_on).any(run => run.has(now))
}

// Whether the rules allow the equipment to be in this state, when it `was_on` until now. It's on
// while it's needed, stays on through a short gap, and is off unless it's about to be needed.
pub spec fn is_right(
  mosque: Mosque,
  equipment: Equipment,
  now: Moment,
  was_on: Bool,
  is_on: Bool,
) -> Bool {
  if is_on {
    is_needed(mosque, equipment, now, equipment.join_within)
  } else {
    not is_needed(mosque, equipment, now, 0)
      and not (was_on and is_needed(mosque, equipment, now, equipment.join_within))
  }
}

pub fn planned_state(mosque: Mosque, equipment: Equipment, now: Moment, was_on: Bool) -> Bool {
  claim is_right(mosque, equipment, now, was_on, result)

  all = gatherings.near(mosque, now)
  is_on = should_be_on(equipment, all, now, was_on)
  spec needed = needed_periods(equipment, all)
  prove every held: Gathering {
    every need in equipment.needs {
      every minutes: Minutes {
        if is_held(mosque, held) and has_need(held, need, now, minutes) { all.has(held) }
      }
    }
  }

  prove every held in all {
    every need in equipment.needs {
      every minutes: Minutes {
        if held.matches(need.kinds, need.season) and has_need(held, need, now, minutes) {
          periods.is_soon_in(needed, now, 1m * minutes)
        }
      }
    }
  }

  prove every minutes: Minutes {
    is_needed(mosque, equipment, now, minutes) == periods.is_soon_in(needed, now, 1m * minutes)
  }

  is_on
}

pub spec fn has_a_need_left(mosque: Mosque, gathering: Gathering, now: Moment) -> Bool {
  any _, equipment in mosque.rules.equipment {
    any need in equipment.needs {
      gathering.matches(need.kinds, need.season)
        and now < gathering.start + 1m * (gathering.timing.lasts + need.after)
    }
  }
}

// Names a piece of equipment that the gathering hasn't finished with.
pub fn still_needed_by(mosque: Mosque, gathering: Gathering, now: Moment) -> Text? {
  claim (result is not none) == has_a_need_left(mosque, gathering, now)

  for name, equipment in mosque.rules.equipment {
    for need in equipment.needs {
      is_over = needed_period(need, gathering).to <= now
      if gathering.matches(need.kinds, need.season) and not is_over { return name }
    }
  }

  none
}
