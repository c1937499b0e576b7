import tasks
import server/scenarios { run_command, wait }
import ./scenes { accept, phones, plan, refused, start_at, times_run, watch_until, with_example }

with scenarios

test "a funeral extends the runs, and only its own call is made in a protected period" {
  with_example(() => {
    start_at("13:05")
    expect run_command("funeral 13:15").stdout.starts_with("funeral-1 on 2027-03-01 is at 13:15\n")
    expect watch_until("13:50") == [
      "13:14 Please form rows for the funeral prayer.",
      "13:35 relay 2 off",
      "13:45 relay 1 off",
    ]
  })
}

test "a funeral can be moved or canceled, and its name isn't used again" {
  with_example(() => {
    start_at("09:00")
    accept("funeral 14:00")
    expect run_command("delay funeral-1 13:30").stdout
      .contains("13:30  FUNERAL-1, moved from 14:00")
    accept("cancel funeral-1")
    expect not plan().contains("FUNERAL")
    expect run_command("funeral 14:00").stdout.contains("14:00  FUNERAL-2, protected")
    expect run_command("cancel isha") == refused("staff have added no isha on 2027-03-01")
  })
}

test "a funeral can be canceled twice, and can't then be delayed" {
  with_example(() => {
    start_at("2027-03-03T14:00")
    accept("funeral 15:00")
    for _ in 0..2 {
      expect accept("cancel funeral-1") == ["funeral-1 on 2027-03-03 is canceled"]
    }

    expect run_command("delay funeral-1 15:30")
      == refused("there's no funeral-1 on 2027-03-03, which has fajr, dhuhr, asr, maghrib, isha")
  })
}

test "a funeral that's entered on both sides of midnight is one prayer, and is called once" {
  with_example(() => {
    start_at("23:58")
    accept("funeral 24:10")
    wait(4m)
    expect run_command("funeral 00:10").stdout
      .starts_with("funeral-1 on 2027-03-01 is already at 24:10\n")
    expect watch_until("2027-03-02T00:15").filter(line => line.contains("Please"))
      == ["00:05 {phones}", "00:09 Please form rows for the funeral prayer."]
  })
}

test "moving a funeral to another's time doesn't repeat that prayer's announcements" {
  with_example(() => {
    start_at("13:54")
    accept("funeral 14:00")
    accept("funeral 15:00")
    expect watch_until("13:56") == ["13:55 {phones}"]
    expect run_command("delay funeral-2 14:00") == refused(
      "funeral-1 on 2027-03-01 is at that time, "
        + "so cancel funeral-2 on 2027-03-01 to hold them together"
    )
    expect watch_until("14:05") == ["13:59 Please form rows for the funeral prayer."]
    expect times_run(phones) == 1
  })
}

test "staff who act at once lose no change, and don't add one funeral twice" {
  with_example(() => {
    start_at("09:00")
    asked = ["funeral 14:00", "delay asr 16:30", "funeral 14:00", "funeral 15:00"]
    answers = simulate(only: [], () => tasks.map(asked, line => run_command(line)))
    expect answers.all(answer => answer.exit_code == 0)
    after = plan()
    expect ["14:00  FUNERAL", "15:00  FUNERAL", "16:30  ASR"].all(line => after.count(line) == 1)
  })
}
