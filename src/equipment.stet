// When a piece of equipment runs.
import ./gatherings { Gathering }
import ./periods { Period }
import ./rules { Equipment, Need }

fn around_start(need: Need, gathering: Gathering, start: Moment) -> Period {
  Period { from: start - 1m * need.before, to: start + 1m * (gathering.timing.lasts + need.after) }
}

fn needed_period(need: Need, gathering: Gathering) -> Period {
  claim result.covers(around_start(need, gathering, gathering.start))

  var period = around_start(need, gathering, gathering.start)

  // If its time was changed once the equipment was on for it, then people are there and waiting.
  for move in gathering.moves {
    was = around_start(need, gathering, move.from)
    if was.has(move.entered) { period.from = min(period.from, was.from) }
  }

  period
}

fn needed_periods(equipment: Equipment, all: [Gathering]) -> List<Period> {
  claim every gathering in all {
    every need in equipment.needs {
      if gathering.matches(need.kinds, need.season) { result.has(needed_period(need, gathering)) }
    }
  }

  var needed = List<Period>()
  for gathering in all {
    for need in equipment.needs {
      if gathering.matches(need.kinds, need.season) { needed.push(needed_period(need, gathering)) }
    }
  }

  needed
}

// Returns the periods in which it runs, in order, leaving out those that are over.
pub fn runs(equipment: Equipment, all: [Gathering], now: Moment, is_on: Bool) -> List<Period> {
  var needed = needed_periods(equipment, all)

  // A change of plan mustn't switch it off when it's about to be needed again.
  if is_on { needed.push(Period { from: now, to: now }) }
  periods.join(needed, 1m * equipment.join_within).filter(run => run.to > now)
}

pub fn should_be_on(equipment: Equipment, all: [Gathering], now: Moment, is_on: Bool) -> Bool {
  // It's on while any gathering needs it.
  claim every gathering in all {
    every need in equipment.needs {
      if gathering.matches(need.kinds, need.season)
          and gathering.start - 1m * need.before
            <= now
            < gathering.start + 1m * (gathering.timing.lasts + need.after) {
        result
      }
    }
  }

  // It isn't switched off if a gathering is about to need it.
  claim every period in needed_periods(equipment, all) {
    if is_on and now < period.to and period.from - now <= 1m * equipment.join_within { result }
  }

  runs(equipment, all, now, is_on).any(run => run.has(now))
}
