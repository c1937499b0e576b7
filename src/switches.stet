// Keeps each piece of equipment in the state that the plan asks for. Nothing is queued or saved:
// the state is worked out afresh each time, so a missed moment or a restart can't leave it wrong.
import ./commands { Commands }
import ./equipment
import ./mosque { Mosque }

const retry_delay = 15s

// The latest command for one piece of equipment, and what came of it.
data Switch { is_on: Bool, status: Status }
type Status = sending | done | failed(retry_at: MonotonicTime)

pub type Switches {
  by_name: Map<Text, Switch>,
  // A name stays here through its retries, until a command succeeds.
  pub readonly failing: Set<Text> = Set(),
}

pub fn Switches.new() -> Switches { Switches { by_name: Map() } }

fn Switch.needs_command(self, should_be_on: Bool, now: MonotonicTime) -> Bool {
  match @status {
    :sending => false  // Two at once could finish in the wrong order.
    :done => @is_on != should_be_on
    :failed(retry_at) => @is_on != should_be_on or retry_at <= now
  }
}

fn position(is_on: Bool) -> Text {
  if is_on { "on" } else { "off" }
}

pub fn Switches.follow_plan(edit self, edit programs: Commands, mosque: Mosque, now: Moment) {
  for name, rule in mosque.rules.equipment {
    latest = @by_name.get(name)

    // After a restart it may have been left on, so it isn't switched off just before it's needed.
    is_on = equipment.planned_state(mosque, rule, now, latest?.is_on else true)
    if latest is some(switch) and not switch.needs_command(is_on, Clock.monotonic()) { continue }
    Log.line("switching {name} {position(is_on)}")
    programs.switch(name, rule, is_on)
    @by_name[name] = Switch { is_on, status: :sending }
  }
}

pub fn Switches.finish(edit self, name: Str, failure: LogLine?) {
  edit switch = @by_name.get(name) else panic("its command was recorded when it started")
  if failure is some(reason) {
    Log.line("the command to switch {name} {position(switch.is_on)} {reason}")
    switch.status = :failed(Clock.monotonic() + retry_delay)
    @failing.add(name)
  } else {
    switch.status = :done
    @failing.swap_remove(name)
  }
}

pub fn Switches.time_to_retry(self) -> Duration {
  var soonest = forever
  for _, switch in @by_name {
    if switch.status is :failed(retry_at) { soonest = min(soonest, retry_at - Clock.monotonic()) }
  }

  soonest
}

pub fn Switches.running(self) -> List<Text> { @by_name.filter((_, switch) => switch.is_on).keys() }
