// Helpers that run the real daemon on a simulated machine. A scene begins on Monday 1 March 2027
// at 09:00, when the example's timetable has dhuhr at 13:00, asr at 16:15, maghrib at 17:48 and
// isha at 19:30.
import exec { Script }
import time
import zone
import server/scenarios { CommandResult, checkpoint, main_host, move_clock, run_command, wait }
import ./main
import ./rules { Rules }
import ./samples { example_rules, example_timetable }

pub const phones = "Please silence your phones."
pub const serve_line = "serve rules.json times.csv --state state"

// The requests of time_zone.tests' first test, as an earlier version saved them under UTC.
pub const entries_without_readings: [u8] = embed "../test/entries_without_readings.json"

with scenarios

pub fn with_example(scene: fn()) {
  files: [(Str, [u8])] = [("rules.json", example_rules), ("times.csv", example_timetable)]
  scenarios.run(
    main.main,
    autostart: false,
    settings: ["MIQAT_SOCKET=socket"],
    files: files,
    () => {
      Exec.register("echo", Script {})
      scene()
    },
  )
}

// `clock` is a time in UTC on the first day, or has a date too, as in 2027-03-02T05:00.
fn time_until(clock: Str) -> Duration {
  full = if clock.contains("T") { "{clock}:00Z" } else { "2027-03-01T{clock}:00Z" }
  (time.parse(full) else panic("that's a time")) - Moment.from_ms(checkpoint().at)
}

pub fn set_clock(clock: Str) { move_clock(time_until(clock)) }

pub fn wait_until(clock: Str, and_then: Duration = 0s) { wait(time_until(clock) + and_then) }

pub fn start_at(clock: Str) {
  set_clock(clock)
  main_host().start_service(serve_line)
  wait(1s)
}

pub type Stop = cleanly | kill | power_cut

pub fn stop(how: Stop) {
  match how {
    :cleanly => {
      main_host().send_sigterm()
      expect main_host().take_service_exit_codes() == [0]
    }
    :kill => main_host().kill()
    :power_cut => main_host().power_loss()
  }
}

// The wait lets it run its first commands.
pub fn start_again(at: Str? = none, and_then: Duration = 1s) {
  if at is some(clock) { set_clock(clock) }
  main_host().start()
  wait(and_then)
}

pub fn restart(how: Stop, at: Str? = none, and_then: Duration = 1s) {
  stop(how)
  start_again(at, and_then)
}

pub fn text_of(file: Str) -> Text { scenarios.read_file(file) else panic("the scene has it") }

// `from` has to be in the file just once.
pub fn edit_file(file: Str, from: Str, to: Str) {
  expect (from, text_of(file).count(from)) == (from, 1)
  scenarios.write_file(file, text_of(file).replace(from, to))
}

// Writes this timetable, with the example's other columns left empty.
pub fn write_with_every_column(timetable: Str) {
  (header, some(rows)) = timetable.cut('\n') else panic("it has a header")
  all = example_timetable.cut('\n').0.utf8_lossy()
  others = all.split(',').filter(name => not header.contains(name))
  padded = rows.replace("\n", "{",".repeat(others.size)}\n")
  scenarios.write_file("times.csv", "{header},{others.join(",")}\n{padded}")
}

pub fn set_zone(name: Str) {
  edit_file("rules.json", Rules.parse(text_of("rules.json")).time_zone, name)
}

// The arguments of each of the example's commands that has been run.
pub fn commands_run() -> List<Text> { Exec.calls.map(words => words[1..].join(" ")) }

pub fn times_run(command: Str) -> Int { commands_run().count(each => each == command) }

// Lets time pass until halfway through this minute, and lists what was run, with its time.
pub fn watch_until(clock: Str) -> List<Text> {
  var seen = List<Text>()
  while time_until(clock) > -30s {
    before = Exec.calls.size
    now = Moment.from_ms(checkpoint().at)
    minute = (now + 30s).round_down(1m)
    wait(minute + 30s - now)
    for command in commands_run()[before..] { seen.push("{zone.format("%R", minute)} {command}") }
  }

  seen
}

pub fn refused(message: Str) -> CommandResult {
  CommandResult { exit_code: 1, stderr: "miqat: {message}\n" }
}

pub fn plan() -> Text { run_command("day").stdout }
pub fn plan_for(date: Str) -> Text { run_command("day --date {date}").stdout }

// Makes a request that has to be accepted, and returns the reply's lines that come before the plan.
pub fn accept(request: Str) -> ignorable List<Text> {
  answer = run_command(request)
  expect (request, answer.stderr, answer.exit_code) == (request, "", 0)
  answer.stdout.cut_text("\n\n").0.lines().map(line => "{line}")
}
