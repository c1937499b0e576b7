// What a restart keeps of staff's changes.
import server/scenarios { main_host, run_command, set_disk_fault, wait, write_file }
import ./scenes {
  commands_run, edit_timetable, serve_line, start_at, wait_until, watch_until, with_example,
}

with scenarios

fn plan() -> Text { run_command("day").stdout }

fn accept(request: Str) {
  expect (request, run_command(request).stderr) == (request, "")
}

type Stop = cleanly | kill | power_cut

fn stop(how: Stop) {
  match how {
    :cleanly => main_host().send_sigterm()
    :kill => main_host().kill()
    :power_cut => main_host().power_loss()
  }
}

fn start_again() {
  main_host().start()
  wait(1s)
}

test "a delay that a failing disk refused doesn't come into force at a restart" {
  with_example(() => {
    start_at("2027-03-03T13:59")
    accept("delay asr 16:30")
    wait_until("2027-03-03T14:00", and_then: 1s)
    set_disk_fault(:error_after(1))
    expect run_command("delay isha 21:00").exit_code == 1
    wait(1s)
    set_disk_fault(:ok)
    how = each(Stop.all)
    if how != :cleanly { wait_until("2027-03-03T14:02") }
    stop(how)
    start_again()
    expect plan().contains("19:30  ISHA") and plan().contains("16:30  ASR")
    wait_until("2027-03-03T19:56")
    expect watch_until("2027-03-03T20:10").last() == "20:05 relay 1 off"
  })
}

fn plan_for(date: Str) -> Text { run_command("day --date {date}").stdout }

test "whatever a failing disk refused, a restart after it recovers keeps the plan in force" {
  with_example(() => {
    request = each(
      "delay isha 21:00",
      "funeral 15:30",
      "funeral --after asr",
      "cancel funeral-1",
      "ramadan 2027-03-06",
      "shawwal 2027-03-04",
      "reload",
    )
    start_at("2027-03-03T14:00")
    accept("funeral 15:00")
    accept("ramadan 2027-02-03")
    edit_timetable("17:52,19:30", "17:55,19:30")
    before = plan_for("2027-03-03")
    set_disk_fault(each(:full, :error_after(0), :error_after(1)))
    expect run_command(request).stderr.contains("couldn't be saved")
    wait(each(1s, 150s))
    set_disk_fault(:ok)
    how = each(Stop.all)
    if how != :cleanly { wait(1m) }
    stop(how)
    write_file("times.csv", "")  // So the start goes by the state folder alone.
    start_again()
    expect plan_for("2027-03-03") == before
  })
}

fn saved(file: Str) -> Text { scenarios.read_file(file) else panic("the daemon wrote it") }

// Returns the plans that show all six.
fn make_six_changes() -> Text {
  accept("delay isha 21:00")
  accept("funeral 14:00")
  accept("funeral --after asr")
  accept("cancel funeral-1")
  accept("ramadan 2027-02-08")
  accept("shawwal 2027-03-09")
  plan_for("2027-03-03") + plan_for("2027-03-09")
}

fn expect_no_start(file: Str, damaged: Str) {
  (sound, commands) = (saved(file), commands_run())
  write_file(file, damaged)
  since = scenarios.checkpoint()
  start_again()
  expect (damaged, since.exit_codes()) == (damaged, [1])
  expect since.was_logged("miqat: {file}: ")
  expect saved(file) == damaged and commands_run() == commands
  write_file(file, sound)
}

test "a damaged name in the saved changes stops the daemon from starting, until it's put right" {
  with_example(() => {
    file = "state/entries.json"
    start_at("2027-03-03T10:00")
    before = make_six_changes()
    stop(:cleanly)
    for name in ["moves", "funerals", "ramadans", "eid", "after", "is_canceled"] {
      expect_no_start(file, saved(file).replace("\"{name}\":", "\"x{name[1..]}\":"))
    }

    start_again()
    expect plan_for("2027-03-03") + plan_for("2027-03-09") == before
  })
}
