// Plays evenings of arbitrary changes and power cuts against the real daemon, and watches the
// building for harm. It works from the example's numbers, and calls none of the planning code.
import server/scenarios { main_host, run_command, wait, write_file }
import ./scenes { commands_run, start_at, watch_until, with_example }

with scenarios

type Prayer = maghrib | isha
type Soon = Int where 1 <= it <= 25
type Action = delay(Prayer, Soon) | funeral(Soon) | power_cut

// Each action is followed by that many minutes.
type Steps = List<(Action, Soon)> where it.size <= 5

// In minutes after midnight.
data Held { start: Int, lasts: Int, quiet_after: Int = 3 }

const approved = Map<Text, Held>.of_pairs([
  ("maghrib", Held { start: 18 * 60, lasts: 10 }),
  ("isha", Held { start: 18 * 60 + 25, lasts: 15 }),
])

fn clock(minute: Int) -> Text { "{minute / 60}:{(minute % 60).zero_pad(2)}" }

fn act(action: Action, now: Int, edit held: Map<Text, Held>) {
  match action {
    :delay(prayer, soon) => {
      start = max(now, approved[prayer.name].start) + soon
      expect run_command("delay {prayer.name} {clock(start)}").exit_code == 0
      held[prayer.name].start = start
    }
    :funeral(soon) => {
      expect run_command("funeral {clock(now + soon)}").exit_code == 0
      held[clock(now + soon)] = Held { start: now + soon, lasts: 10, quiet_after: 5 }
    }
    :power_cut => {
      main_host().power_loss()
      main_host().start()
    }
  }

  wait(500ms)
}

fn is_on(relay: Int) -> Bool {
  commands_run().last_where(line => line.starts_with("relay {relay}")) == "relay {relay} on"
}

// Checks the building after `step`, which has to end in the minute `now`.
fn watch(now: Int, edit held: Map<Text, Held>, step: fn(edit Map<Text, Held>)) {
  before = commands_run().size
  step(edit held)
  routine_began =
    commands_run()[before..].any(line => line.contains("Please") and not line.contains("rows"))
  for _, prayer in held {
    end = prayer.start + prayer.lasts
    if prayer.start - 2 <= now < end + prayer.quiet_after { expect not routine_began }
    if prayer.start - 30 <= now < end + 20 { expect is_on(1) }
    if prayer.start - 10 <= now < end + 10 { expect is_on(2) }
  }
}

// Each announcement so far, with the gathering that it was for.
fn announced() -> List<Text> {
  var found = List<Text>()
  for i, line in commands_run() {
    if Exec.start_settings[i].env.first() is some(gathering) {
      found.push("{gathering.value}: {line}")
    }
  }

  found
}

test "no prayer is interrupted or left in the dark, and nothing is said twice" (steps: Steps) {
  set_time_limit(120s)
  with_example(() => {
    write_file("times.csv", "date,maghrib,isha\n2027-03-01,18:00,18:25\n")
    var now = 17 * 60 + 56, held = approved
    start_at(clock(now))
    for (action, minutes) in steps {
      watch(now, edit held, (edit prayers) => act(action, now, edit prayers))
      for _ in 0..minutes {
        now += 1
        watch(now, edit held, _ => { _ = watch_until(clock(now)) })
      }
    }

    expect announced().size == Set.of(announced()).size and announced().size > 0
  })
}
