// When a piece of equipment runs.
import ./gatherings { Gathering }
import ./periods { Period }
import ./rules { Equipment, Need }

fn needed_period(need: Need, gathering: Gathering) -> Period {
  Period { from: gathering.start - 1m * need.before, to: gathering.end() + 1m * need.after }
}

fn needed_periods(equipment: Equipment, all: [Gathering]) -> List<Period> {
  var needed = List<Period>()
  for gathering in all {
    for need in equipment.needs {
      if rules.applies(need.kinds, gathering.kind) { needed.push(needed_period(need, gathering)) }
    }
  }

  needed
}

// Returns the periods in which it runs, in order, leaving out those that are over.
pub fn runs(equipment: Equipment, all: [Gathering], now: Moment, is_on: Bool) -> List<Period> {
  var needed = needed_periods(equipment, all)

  // A change of plan mustn't switch it off when it's about to be needed again.
  if is_on { needed.push(Period { from: now, to: now }) }
  periods.join(needed, 1m * equipment.join_within).filter(run => run.to > now)
}

pub fn should_be_on(equipment: Equipment, all: [Gathering], now: Moment, is_on: Bool) -> Bool {
  runs(equipment, all, now, is_on).any(run => run.has(now))
}
