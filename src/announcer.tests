import exec { Script }
import server/scenarios { checkpoint, run_command, set_disk_fault, wait, write_file }
import ./scenes {
  edit_file, phones, refused, restart, serve_line, set_clock, start_at, times_run, watch_until,
  with_example,
}

with scenarios

fn heard_until(clock: Str) -> List<Text> {
  watch_until(clock).filter(line => line.contains("Please"))
}

test "an announcement waits for the prayer before it, and is told its gathering" {
  with_example(() => {
    write_file("times.csv", "date,maghrib,isha\n2027-03-01,18:00,18:16\n")
    start_at("17:54")
    expect heard_until("18:20") == ["17:55 {phones}", "18:13 {phones}"]
    variables = Exec.start_settings.last()?.env else []
    expect variables.map(variable => variable.value) == ["isha", "18:16"]
  })
}

test "one that's queued behind a long announcement doesn't begin during the prayer" {
  with_example(() => {
    edit_file("rules.json", `{ "after": 5 }`, `{ "before": 5 }`)
    length = each(2m, 4m)
    Exec.register("echo", Script { steps: [:sleep(length)] }, [phones])
    start_at("19:24")
    second: List<Text> = if length == 2m { ["19:27 Please leave quietly."] } else { [] }
    expect heard_until("19:50") == ["19:25 {phones}"] + second
  })
}

test "a clock that's set back repeats nothing" {
  with_example(() => {
    start_at("12:55")
    set_clock("12:53")
    wait(5m)
    expect times_run(phones) == 1
  })
}

test "whatever fails, an announcement is made at most once" {
  with_example(() => {
    start_at("12:54")
    wait(57s)
    simulate(() => wait(5s))
    restart(:power_cut, and_then: 90s)
    expect times_run(phones) <= 1
  })
}

test "a full disk holds announcements back, but not the equipment" {
  with_example(() => {
    start_at("12:29")
    since = checkpoint()
    set_disk_fault(:full)
    expect watch_until("12:55") == ["12:50 relay 2 on"]
    expect since.was_logged("couldn't be recorded")
    set_disk_fault(:ok)
    expect watch_until("12:59") == ["12:56 {phones}"]
  })
}

test "a slow disk can't push an announcement into the prayer" {
  with_example(() => {
    start_at("12:54")
    since = checkpoint()
    set_disk_fault(:slow(100s))
    wait(8m)
    expect times_run(phones) == 0 and since.was_logged("took too long")
  })
}

test "a damaged record stops the daemon from starting" {
  with_example(() => {
    write_file("state/announced.json", "\{}")
    expect run_command(serve_line) == refused(`state/announced.json: "made": is needed`)
  })
}
