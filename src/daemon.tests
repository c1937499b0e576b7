import exec { Script }
import server/scenarios { checkpoint, run_command, wait }
import ./scenes {
  commands_run, plan, refused, restart, serve_line, set_clock, start_at, times_run, watch_until,
  with_example,
}

fn relays_until(clock: Str) -> List<Text> {
  watch_until(clock).filter(line => line.contains("relay"))
}

test "the lights stay on from maghrib to isha, and the ventilation rests" with scenarios {
  with_example(() => {
    start_at("17:10")
    expect commands_run() == ["relay 1 on", "relay 2 off"]
    expect relays_until("20:10") == [
      "17:38 relay 2 on",
      "18:08 relay 2 off",
      "19:20 relay 2 on",
      "19:55 relay 2 off",
      "20:05 relay 1 off",
    ]
  })
}

test "a restart during a prayer switches nothing off" with scenarios {
  with_example(() => {
    start_at("13:05")
    restart(:cleanly)
    expect commands_run() == ["relay 1 on", "relay 2 on", "relay 1 on", "relay 2 on"]
  })
}

test "a command that fails or hangs is tried again, and holds up no other" with scenarios {
  with_example(() => {
    broken = each(Script { code: 1 }, Script { runnable: false }, Script { steps: [:sleep(1h)] })
    Exec.register_once("echo", broken, ["1", "on"])
    since = checkpoint()
    start_at("13:05")
    expect times_run("relay 1 on") == 1 and times_run("relay 2 on") == 1
    wait(3m)
    expect times_run("relay 1 on") == 2 and times_run("relay 2 on") == 1
    expect since.was_logged("the command to switch lights on ")
  })
}

test "what a command prints is logged" with scenarios {
  with_example(() => {
    Exec.register("echo", Script { steps: [each(:stdout("no relay\n"), :stderr("no relay"))] })
    since = checkpoint()
    start_at("13:05")
    expect since.was_logged("a command printed: no relay")
  })
}

test "the day ahead warns of equipment that isn't responding" with scenarios {
  with_example(() => {
    Exec.register_once("echo", Script { code: 1 }, ["1", "on"])
    start_at("13:05")
    expect plan().starts_with("Warning: the command for lights is failing.\n")
    wait(20s)
    expect plan().starts_with("Monday")
  })
}

test "a clock that's set is followed within a minute" with scenarios {
  with_example(() => {
    start_at(each("09:00", "23:00"))
    set_clock("13:05")
    wait(1m)
    expect commands_run() == ["relay 1 off", "relay 2 off", "relay 1 on", "relay 2 on"]
  })
}

test "the day ahead is printed at the start and at midnight" with scenarios {
  with_example(() => {
    since = checkpoint()
    start_at("23:58")
    expect since.output().count("05:45  FAJR") == 1
    wait(5m)
    expect since.output().count("05:45  FAJR") == 2
  })
}

test "nothing is guessed once the timetable has run out" with scenarios {
  with_example(() => {
    since = checkpoint()
    start_at("2027-03-15T12:55")
    expect commands_run() == ["relay 1 off", "relay 2 off"]
    expect since.output().starts_with("Monday 15 March 2027\n  The timetable has no row")
  })
}

test "a second daemon is refused" with scenarios {
  with_example(() => {
    start_at("09:00")
    expect run_command(serve_line) == refused("another daemon is using state")
  })
}
