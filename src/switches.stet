// Keeps each piece of equipment in the state that the plan asks for. Nothing is queued or saved:
// the state is worked out afresh each time, so a missed moment or a restart can't leave it wrong.
import ./commands { Commands }
import ./equipment
import ./mosque { Mosque }

const retry_delay = 15s

// The latest command for one piece of equipment, and what came of it.
data Switch { is_on: Bool, status: Status }
type Status = sending | done | failed(retry_at: MonotonicTime)

pub type Switches {
  by_name: Map<Text, Switch>,
  // A name stays here through its retries, until a command succeeds.
  pub readonly failing: Set<Text> = Set(),
}

pub fn Switches.new() -> Switches { Switches { by_name: Map() } }

fn Switch.needs_command(self, should_be_on: Bool, now: MonotonicTime) -> Bool {
  match @status {
    :sending => false  // Two at once could finish in the wrong order.
    :done => @is_on != should_be_on
    :failed(retry_at) => @is_on != should_be_on or retry_at <= now
  }
}

fn position(is_on: Bool) -> Text {
  if is_on { "on" } else { "off" }
}

// Whether its latest command was `on`, or it hasn't had one and so may have been left on.
spec fn Switches.may_be_on(self, name: Text) -> Bool {
  if @by_name.get(name) is some(switch) { switch.is_on } else { true }
}

pub fn Switches.follow_plan(edit self, edit programs: Commands, mosque: Mosque, now: Moment) {
  // Each command that's sent is right for the gatherings that are held.
  claim before Commands.switch(_, switched, used, to_on) {
    mosque.rules.equipment.get(switched) == used
      and equipment.is_right(mosque, used, now, (old self).may_be_on(switched), to_on)
  }

  // None is left out. Each piece's latest command is right, unless an earlier one is still running.
  claim every name, rule in mosque.rules.equipment {
    @by_name.has(name)
      and ((old @by_name).get(name)?.status == Status.sending
        or equipment.is_right(mosque, rule, now, (old self).may_be_on(name), @may_be_on(name)))
  }

  // What it takes for the latest command really is the latest that was sent.
  claim every Commands.switch(_, switched, _, to_on) returned _ {
    @by_name.get(switched) == Switch { is_on: to_on, status: :sending }
  }

  claim every name: Text {
    @by_name.get(name) == (old @by_name).get(name) or Commands.switch(_, name) returned _
  }

  for name, rule in mosque.rules.equipment {
    invariant every other: Text {
      if _rest.has(other) { @by_name.get(other) == (old @by_name).get(other) }
    }

    invariant every done, used in mosque.rules.equipment {
      _rest.has(done)
        or (@by_name.has(done)
          and ((old @by_name).get(done)?.status == Status.sending
            or equipment.is_right(mosque, used, now, (old self).may_be_on(done), @may_be_on(done))))
    }

    latest = @by_name.get(name)

    // After a restart it may have been left on, so it isn't switched off just before it's needed.
    is_on = equipment.planned_state(mosque, rule, now, latest?.is_on else true)
    if latest is some(switch) and not switch.needs_command(is_on, Clock.monotonic()) { continue }
    Log.line("switching {name} {position(is_on)}")
    programs.switch(name, rule, is_on)
    @by_name[name] = Switch { is_on, status: :sending }
  }
}

pub fn Switches.finish(edit self, name: Str, failure: LogLine?) {
  // A command counts as done only if it succeeded, and nothing else changes.
  claim (@by_name.get(name)?.status == Status.done) == (failure is none)
  claim @by_name.get(name)?.status != Status.sending
  claim @may_be_on(name) == (old self).may_be_on(name)
  claim every other: Text {
    other == name or @by_name.get(other) == (old @by_name).get(other)
  }

  edit switch = @by_name.get(name) else panic("its command was recorded when it started")
  if failure is some(reason) {
    Log.line("the command to switch {name} {position(switch.is_on)} {reason}")
    switch.status = :failed(Clock.monotonic() + retry_delay)
    @failing.add(name)
  } else {
    switch.status = :done
    @failing.swap_remove(name)
  }
}

pub fn Switches.time_to_retry(self) -> Duration {
  var soonest = forever
  for _, switch in @by_name {
    if switch.status is :failed(retry_at) { soonest = min(soonest, retry_at - Clock.monotonic()) }
  }

  soonest
}

pub fn Switches.running(self) -> List<Text> { @by_name.filter((_, switch) => switch.is_on).keys() }
