// Announcements that staff ask for. On 3 March, dhuhr is protected from 12:58 to 13:13.
import exec { Script }
import net
import tasks
import server/scenarios {
  CommandResult, checkpoint, main_host, run_command, set_disk_fault, start_command, wait,
  write_file,
}
import ./scenes {
  commands_run, edit_file, phones, refused, restart, serve_line, set_clock, start_at, wait_until,
  with_example,
}

with scenarios

const quietly = "Please leave quietly."
const iftar = "Iftar is served in the hall."
const rows = "Please form rows for the funeral prayer."

fn heard() -> List<Text> {
  commands_run().filter(command => not command.starts_with("relay"))
}

fn play(name: Str) {
  expect run_command("announce {name}") == CommandResult { stdout: "playing {name}\n" }
}

fn make_last(words: Str, length: Duration) {
  Exec.register("echo", Script { steps: [:sleep(length)] }, [words])
}

test "an announcement plays each time that it's asked for, and isn't in the plan" {
  with_example(() => {
    start_at("2027-03-03T10:00")
    plan = run_command("day --date 2027-03-03")
    since = checkpoint()
    play("leave-quietly")
    expect heard() == [quietly]
    expect since.was_logged("user 0: playing leave-quietly")
    wait_until("2027-03-03T10:01")
    play("leave-quietly")
    wait(5m)
    expect heard() == [quietly, quietly]
    expect run_command("day --date 2027-03-03") == plan
  })
}

test "it doesn't take the place of a planned one" {
  with_example(() => {
    start_at("2027-03-03T12:40")
    play("silence-phones")
    wait_until("2027-03-03T12:54", 59s)
    expect heard() == [phones]
    wait(2s)
    expect heard() == [phones, phones]
    wait_until("2027-03-03T14:00")
    play("silence-phones")
    expect heard() == [phones, phones, phones]
  })
}

test "while it plays, a request is refused and a planned one waits" {
  with_example(() => {
    make_last(quietly, 90s)
    start_at("2027-03-03T12:53")
    wait_until("2027-03-03T12:54")
    asked = checkpoint()
    play("leave-quietly")
    expect checkpoint().at - asked.at < 1000
    wait_until("2027-03-03T12:54", 30s)
    expect run_command("announce {each("iftar", "leave-quietly", "funeral-call")}")
      == refused("leave-quietly is still playing")
    wait_until("2027-03-03T12:55", 29s)
    expect heard() == [quietly]
    wait(2s)
    expect heard() == [quietly, phones]
    wait(1h)
    expect heard() == [quietly, phones]
  })
}

test "it's refused while a planned one plays" {
  with_example(() => {
    make_last(phones, 30s)
    start_at("2027-03-03T12:54")
    wait_until("2027-03-03T12:55", 10s)
    expect run_command("announce leave-quietly")
      == refused("silence-phones for dhuhr is still playing")
    wait_until("2027-03-03T12:56")
    expect heard() == [phones]
    play("leave-quietly")
    expect heard() == [phones, quietly]
  })
}

test "a routine one is refused in a protected period, or on its very edge" {
  with_example(() => {
    start_at("2027-03-03T12:57")
    wait_until("2027-03-03T12:57", 57s)
    play("iftar")
    wait_until("2027-03-03T12:58", each(-1s, 0s, 5m, 15m - 1s))
    expect run_command("announce leave-quietly")
      == refused("leave-quietly is routine, and dhuhr is protected from 12:58 to 13:13")
    play("funeral-call")
    wait_until("2027-03-03T13:13")
    play("iftar")
    wait(5m)
    expect heard() == [phones, iftar, rows, iftar]
  })
}

test "one that never ends is stopped at its timeout" {
  with_example(() => {
    edit_file("rules.json", `"max_wait": 15`, `"timeout_seconds": 5`)
    make_last(quietly, 24h)
    start_at("2027-03-03T10:00")
    since = checkpoint()
    play("leave-quietly")
    wait(6s)
    expect since.was_logged("the command to announce leave-quietly took too long")
    wait_until("2027-03-03T10:01")
    play("iftar")
    expect heard() == [quietly, iftar]
  })
}

test "one that fails or can't start is only logged, and isn't tried again" {
  with_example(() => {
    (broken, reason) = each(
      (Script { code: 1 }, "exited with code 1"),
      (Script { runnable: false }, "isn't a program"),
    )
    Exec.register("echo", broken, [quietly])
    start_at("2027-03-03T10:00")
    since = checkpoint()
    play("leave-quietly")
    wait(5m)
    expect since.was_logged("the command to announce leave-quietly {reason}")
    play("iftar")
    expect heard() == [quietly, iftar]
  })
}

test "a restart doesn't play it again" {
  with_example(() => {
    make_last(quietly, each(0s, 90s))
    start_at("2027-03-03T10:00")
    play("leave-quietly")
    restart(:kill)
    wait_until("2027-03-03T12:54", 59s)
    expect heard() == [quietly]
    wait(2s)
    expect heard() == [quietly, phones]
  })
}

test "an unknown name, no name or a date plays nothing" {
  with_example(() => {
    start_at("2027-03-03T10:00")
    known = "silence-phones, leave-quietly, iftar, funeral-call"
    expect run_command("announce leave")
      == refused("there's no announcement named leave in the rules, which have {known}")
    expect run_command("announce").exit_code == 2
    expect run_command("announce iftar --date 2027-03-03").exit_code == 2
    wait(5m)
    expect heard().is_empty()
  })
}

test "rules with no announcements say so" {
  with_example(() => {
    write_file("rules.json", `{"time_zone": "UTC", "gatherings": {"funeral": {"lasts": 10}}}`)
    write_file("times.csv", "date,funeral\n")
    start_at("2027-03-03T10:00")
    expect run_command("announce iftar")
      == refused("there's no announcement named iftar in the rules, which have none")
  })
}

test "a full disk that holds back a planned one doesn't stop it" {
  with_example(() => {
    start_at("2027-03-03T12:54")
    set_disk_fault(:full)
    wait_until("2027-03-03T12:55", 10s)
    play("leave-quietly")
    expect heard() == [quietly]
  })
}

test "of several staff who ask at once, only one is heard" {
  with_example(() => {
    asked = [("leave-quietly", quietly), ("iftar", iftar), ("iftar", iftar)]
    for (_, words) in asked { make_last(words, 10s) }
    start_at("2027-03-03T10:00")
    main_host().pause(each(0s, 2s))
    callers = asked.map(((name, _)) => start_command("announce {name}"))
    codes = callers.map(caller => caller.wait_for_exit(5s) else panic("each is answered"))
    expect codes.sorted() == [0, 1, 1]
    wait(5m)
    expect codes.find(0) is some(first) and heard() == [asked[first].1]
  })
}

// Both requests are answered in one round of the loop. The first makes a planned one due, or else
// is so slow to save that dhuhr's falls due.
test "a request doesn't get ahead of a planned one that's due" {
  with_example(() => {
    (funeral, due_for) = each(("12:59", "funeral-1"), ("15:00", "dhuhr"))
    make_last(phones, 30s)
    set_clock("2027-03-03T12:54")
    daemon = start_command(serve_line)
    wait(1s)
    if due_for == "dhuhr" {
      wait(57s)
      set_disk_fault(:slow(2s))
    }

    reply = main_host().run_function(() => {
      (first, second) = (net.connect_at("socket"), net.connect_at("socket"))
      _ = tasks.sleep(1s)
      daemon.signal(:stop)
      first.add(`{"request":"funeral","time":"` + funeral + `"}` + "\n")
      second.add(`{"request":"announce","announcement":"iftar"}` + "\n")
      _ = tasks.sleep(100ms)
      daemon.signal(:cont)
      (second.next() else []).utf8_lossy()
    })

    expect reply.trim() == `{"refused":"silence-phones for ` + due_for + ` is still playing"}`
    wait(20s)
    expect heard() == [phones]
    wait(1h)
    expect not heard().has(iftar)
    daemon.signal(:term)
    expect daemon.wait_for_exit(5s) == 0
  })
}
