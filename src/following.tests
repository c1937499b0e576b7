// Each scene is on Wednesday 3 March 2027, in Ramadan, when the example's timetable has dhuhr at
// 13:00, isha at 19:30 and taraweeh at 20:00.
import tasks
import server/scenarios { run_command, write_file }
import ./scenes {
  accept, edit_file, phones, plan, plan_for, refused, restart, start_at, times_run, watch_until,
  with_example,
}

with scenarios

fn start_in_ramadan(clock: Str) {
  start_at("2027-03-03T{clock}")
  accept("ramadan 2027-02-08")
}

test "taraweeh follows a delayed isha, and comes back with it" {
  with_example(() => {
    start_in_ramadan("09:00")
    before = plan()
    expect accept("delay isha 19:40") == ["isha on 2027-03-03 is now at 19:40"]
    expect plan().contains("20:00  TARAWEEH, protected") and not plan().contains("after isha")
    expect accept("delay isha 20:20")
      == ["isha on 2027-03-03 is now at 20:20", "taraweeh on 2027-03-03 is now at 20:40"]
    expect plan().contains("20:40  TARAWEEH, after isha, protected 20:38 to 21:55\n")
    expect plan().contains("22:05  ventilation off") and plan().contains("22:15  lights off")
    expect accept("delay isha 19:30")[1..] == ["taraweeh on 2027-03-03 is now at 20:00"]
    expect plan() == before
  })
}

test "a follower that's delayed has its own time, and goes on following" {
  with_example(() => {
    start_in_ramadan("09:00")
    accept("delay isha 20:20")
    expect run_command("delay taraweeh {each("19:59", "20:39")}")
      == refused("taraweeh waits for isha, so it can't be earlier than 20:40")
    accept("delay taraweeh 20:40")
    accept("delay isha 20:21")
    expect plan().contains("20:41  TARAWEEH, after isha, protected")
    expect accept("delay isha 19:30")[1..] == ["taraweeh on 2027-03-03 is now at 20:40"]
    expect plan().contains("20:40  TARAWEEH, moved from 20:00, protected")
  })
}

test "a follower needs its cell and its season, and with no isha it has its own time" {
  with_example(() => {
    start_at("2027-03-03T09:00")
    expect accept("delay isha 20:20").size == 1 and not plan().contains("TARAWEEH")
    expect run_command("ramadan 2027-02-08").stdout.contains("20:40  TARAWEEH, after isha")
    edit_file("times.csv", "17:52,19:30,20:00", "17:52,,20:00")
    expect run_command("reload").stdout.contains("20:00  TARAWEEH, protected")
    edit_file("times.csv", "17:52,,20:00", "17:52,19:30,")
    expect accept("reload").size == 1 and not plan().contains("TARAWEEH")
  })
}

test "a reload can't move a follower that's under way by dropping its prayer" {
  with_example(() => {
    start_in_ramadan("09:00")
    accept("delay isha 20:20")
    edit_file("times.csv", "17:52,19:30", "17:52,")
    scenes.set_clock("2027-03-03T21:00")
    expect run_command("reload")
      == refused("taraweeh is under way, and the new timetable moves or removes it")
    scenes.set_clock("2027-03-03T22:14")
    expect run_command("reload").stderr.contains("taraweeh still needs lights")
    scenes.set_clock("2027-03-03T22:15")
    accept("reload")
  })
}

test "a follower that's moved keeps its equipment on, and isn't announced again" {
  with_example(() => {
    edit_file(
      "rules.json",
      `"equipment": {`,
      """
        "equipment": \{ "gallery": \{
          "on": ["echo", "gallery", "on"], "off": ["echo", "gallery", "off"],
          "needs": [\{ "for": ["taraweeh"], "before": 30 }] },
        """,
    )
    edit_file(
      "rules.json",
      `"announcements": {`,
      """
        "announcements": \{ "upstairs": \{
          "command": ["echo", "gallery call"], "for": ["taraweeh"], "when": \{ "before": 35 } },
        """,
    )
    start_in_ramadan("19:20")
    expect gallery_until("19:31") == ["19:25 gallery call", "19:30 gallery on"]
    expect accept("delay isha 21:00")[1..] == ["taraweeh on 2027-03-03 is now at 21:20"]
    expect gallery_until("20:00").is_empty()
    if each(false, true) { restart(:kill) }

    expect gallery_until("22:40") == ["22:35 gallery off"]
    expect times_run("gallery off") == 2 and times_run("gallery call") == 1  // A start sent one.
  })
}

fn gallery_until(clock: Str) -> List<Text> {
  watch_until("2027-03-03T{clock}").filter(line => line.contains("gallery"))
}

test "a delay can't move a follower whose protected period has begun" {
  with_example(() => {
    start_in_ramadan("19:58")
    before = plan()
    expect run_command("delay isha 20:05") == refused(
      "that would move taraweeh on 2027-03-03 to 20:25, but its protected period has begun"
    )
    expect plan() == before and plan_for("2027-03-03").contains("19:30  ISHA")
    accept("delay taraweeh 20:30")
    expect accept("delay isha 20:05").size == 1 and plan().contains("20:30  TARAWEEH")
  })
}

test "a delay can move a follower until its protected period begins" {
  with_example(() => {
    start_in_ramadan("19:57")
    expect accept("delay isha 20:05")[1..] == ["taraweeh on 2027-03-03 is now at 20:25"]
  })
}

test "a follower that's moved past midnight is listed as it would be entered" {
  with_example(() => {
    start_in_ramadan("09:00")
    expect accept("delay isha 23:50")[1..] == ["taraweeh on 2027-03-03 is now at 24:10"]
    expect accept("delay isha 47:59 --date 2027-03-03")[1..]
      == ["taraweeh on 2027-03-03 is now at 48:19"]
  })
}

test "a follower that was moved and came back has no time of its own" {
  with_example(() => {
    start_in_ramadan("09:00")
    accept("delay isha 20:20")
    accept("delay isha 19:30")
    edit_file("times.csv", "17:52,19:30,20:00", "17:52,19:30,19:55")
    expect run_command("reload").stdout.contains("19:55  TARAWEEH, protected")
  })
}

const preview = "preview rules.json times.csv --date 2027-03-03"

test "preview follows by the gap in the rules" {
  with_example(() => {
    edit_file("rules.json", `"season": "ramadan_evenings"`, `"gap": 20`)
    expect run_command(preview).stdout.contains("20:05  TARAWEEH, after isha, protected")
  })
}

test "preview refuses rules in which the wrong gathering follows or is followed" {
  with_example(() => {
    (from, to) = each(
      (`"follows": "isha"`, `"follows": "ishaa"`),
      (`"follows": "isha"`, `"follows": "eid"`),
      (`"asr": {`, `"asr": { "follows": "dhuhr",`),
      (`"funeral": {`, `"funeral": { "follows": "dhuhr",`),
      (`"isha": {`, `"isha": { "gap": 5,`),
    )
    edit_file("rules.json", from, to)
    expect run_command(preview).exit_code == 1
  })
}

test "a funeral follows its prayer through a restart, and is called once" {
  with_example(() => {
    start_in_ramadan("09:00")
    expect accept("funeral --after dhuhr") == ["funeral-1 on 2027-03-03 is at 13:15, after dhuhr"]
    before = plan()
    expect accept("funeral --after dhuhr")
      == ["funeral-1 on 2027-03-03 is already at 13:15, after dhuhr"]
    expect accept("funeral 13:15") == ["funeral-1 on 2027-03-03 is already at 13:15"]
    expect plan() == before
    accept("delay dhuhr 13:20")
    expect plan().contains("13:35  FUNERAL-1, after dhuhr, protected 13:33 to 13:50\n")
    restart(:kill)
    expect accept("delay dhuhr 13:00")[1..] == ["funeral-1 on 2027-03-03 is now at 13:15"]
    scenes.set_clock("2027-03-03T12:50")
    expect watch_until("2027-03-03T13:50").filter(line => line.contains("funeral"))
      == ["13:14 Please form rows for the funeral prayer."]
  })
}

test "a funeral after isha goes first, and taraweeh waits for it" {
  with_example(() => {
    start_in_ramadan("09:00")
    expect accept("funeral --after isha") == [
      "funeral-1 on 2027-03-03 is at 19:50, after isha",
      "taraweeh on 2027-03-03 is now at 20:05",
    ]
    expect run_command("delay funeral-1 19:49")
      == refused("funeral-1 waits for isha, so it can't be earlier than 19:50")
    expect accept("delay funeral-1 20:00")[1..] == ["taraweeh on 2027-03-03 is now at 20:15"]
    expect plan().contains("20:00  FUNERAL-1, moved from 19:50, protected")
    expect plan().contains("20:15  TARAWEEH, after isha, protected")
    expect run_command("delay taraweeh 20:10")
      == refused("taraweeh waits for funeral-1, so it can't be earlier than 20:15")
    expect accept("delay isha 20:00")[1..]
      == ["funeral-1 on 2027-03-03 is now at 20:20", "taraweeh on 2027-03-03 is now at 20:35"]
    expect accept("cancel funeral-1")[1..] == ["taraweeh on 2027-03-03 is now at 20:20"]
    expect accept("funeral --after isha")[0] == "funeral-2 on 2027-03-03 is at 20:20, after isha"
  })
}

test "nothing waits for a funeral that follows nothing, or whose prayer is gone" {
  with_example(() => {
    start_in_ramadan("09:00")
    expect accept("funeral 19:55").size == 1 and plan().contains("20:00  TARAWEEH, protected")
    accept("funeral --after isha")
    accept("delay funeral-2 20:10")
    edit_file("times.csv", "17:52,19:30", "17:52,")
    accept("reload")
    expect plan().contains("20:00  TARAWEEH, protected") and plan().contains("20:10  FUNERAL-2")
  })
}

test "a cancel can't move taraweeh into the past, or once it's protected" {
  with_example(() => {
    start_in_ramadan("09:00")
    accept("funeral --after isha")
    scenes.set_clock("2027-03-03T20:01")
    before = plan()
    moving = "that would move taraweeh on 2027-03-03 to"
    expect run_command("cancel funeral-1") == refused("{moving} 20:00, which has passed")
    expect plan() == before
    scenes.set_clock("2027-03-03T20:03")
    expect run_command("cancel funeral-1")
      == refused("{moving} 20:00, but its protected period has begun")
  })
}

test "a funeral follows by its own gap, and can't move a gathering that has begun" {
  with_example(() => {
    edit_file("rules.json", `"funeral": {`, `"funeral": { "gap": 20,`)
    start_in_ramadan("19:58")
    expect run_command("funeral --after isha") == refused(
      "that would move taraweeh on 2027-03-03 to 20:20, but its protected period has begun"
    )
    expect not plan().contains("FUNERAL")
    expect accept("funeral --after fajr --date 2027-03-04")
      == ["funeral-1 on 2027-03-04 is at 06:15, after fajr"]
  })
}

test "a funeral's prayer has to be held and be the nearest, and its time can't have passed" {
  with_example(() => {
    start_in_ramadan("13:16")
    expect run_command("funeral --after taraweeh")
      == refused("taraweeh can't be followed (only fajr, jumuah, dhuhr, asr, maghrib, isha can)")
    expect run_command("funeral --after dhuhr --date 2027-03-05").stderr
      .starts_with("miqat: there's no dhuhr on 2027-03-05")
    expect run_command("funeral --after dhuhr")
      == refused("a funeral after dhuhr on 2027-03-03 would be at 13:15, which has passed")
    expect accept("funeral --after jumuah --date 2027-03-05")
      == ["funeral-1 on 2027-03-05 is at 13:30, after jumuah"]
    scenes.set_clock("2027-03-03T23:00")
    expect run_command("funeral --after fajr")
      == refused("the fajr at 05:40 is listed under 2027-03-04, so give the date that you mean")
    expect run_command(each("funeral", "funeral 23:30 --after isha")).exit_code == 2
  })
}

test "a funeral stops following a prayer that new rules give a season" {
  with_example(() => {
    start_in_ramadan("09:00")
    accept("funeral --after dhuhr")
    accept("delay dhuhr 13:20")
    edit_file("rules.json", `"dhuhr": {`, `"dhuhr": { "season": "ramadan_days",`)
    restart(:kill)
    expect plan().contains("13:15  FUNERAL-1, protected")
    expect run_command("funeral --after dhuhr").stderr.contains("dhuhr can't be followed")
  })
}

test "neither a delay nor a reload moves a funeral to the time of another" {
  with_example(() => {
    start_in_ramadan("09:00")
    accept("funeral 13:35")
    expect accept("funeral --after dhuhr") == ["funeral-2 on 2027-03-03 is at 13:15, after dhuhr"]
    cure = "so cancel funeral-1 on 2027-03-03 to hold them together"
    expect run_command("delay dhuhr 13:20")
      == refused("that would move funeral-2 on 2027-03-03 to the time of another funeral, {cure}")
    edit_file("times.csv", "03-03,05:40,,13:00", "03-03,05:40,,13:20")
    expect run_command("reload")
      == refused("the new timetable's funeral-2 on 2027-03-03 is at the time of another, {cure}")
    edit_file("times.csv", "13:20", "13:30")
    expect run_command("reload").stdout.contains("13:45  FUNERAL-2, after dhuhr")
    edit_file("times.csv", "13:30", "")
    expect run_command("reload").stdout.contains("13:15  FUNERAL-2, protected")
  })
}

test "a funeral isn't added after a prayer at the time of another" {
  with_example(() => {
    start_in_ramadan("09:00")
    accept("funeral 13:15")
    expect run_command("funeral --after dhuhr") == refused(
      "funeral-1 on 2027-03-03 is already at that time, "
        + "so cancel funeral-1 on 2027-03-03 first if it's to follow dhuhr"
    )
  })
}

test "a funeral isn't moved onto the timetable's, or onto another by losing its row" {
  with_example(() => {
    write_file("times.csv", "date,isha,funeral\n2027-03-09,23:30,\n2027-03-10,,00:10\n")
    start_in_ramadan("09:00")
    accept("funeral --after isha --date 2027-03-09")
    expect run_command("delay isha 23:50 --date 2027-03-09").stderr
      .ends_with("so cancel funeral-1 on 2027-03-09 to hold them together\n")
    accept("delay isha 23:40 --date 2027-03-09")
    expect accept("funeral 23:50 --date 2027-03-09") == ["funeral-2 on 2027-03-09 is at 23:50"]
    write_file("times.csv", "date\n")
    expect run_command("reload").stderr.contains("so cancel funeral-2 on 2027-03-09")
  })
}

test "a funeral that's under way doesn't stop a reload that leaves it at its time" {
  with_example(() => {
    start_in_ramadan("09:00")
    accept("funeral --after dhuhr")
    scenes.set_clock("2027-03-03T13:35")
    edit_file("times.csv", "03-03,05:40,,13:00", "03-03,05:40,,13:01")
    expect run_command("reload").stderr.contains("funeral-1 still needs lights")
    edit_file("times.csv", "13:01", "")
    accept("reload")
  })
}

test "a funeral that follows past the last date doesn't stop the daemon from starting again" {
  with_example(() => {
    write_file("times.csv", "date,isha\n9999-12-31,23:50\n")
    start_in_ramadan("09:00")
    accept("funeral --after isha --date 9999-12-31")
    restart(:kill)
    expect plan().starts_with("Wednesday")
  })
}

test "staff who act at once add one funeral after a prayer, and leave its followers in order" {
  with_example(() => {
    start_in_ramadan("09:00")
    asked = ["funeral --after isha", "delay isha 20:00", "funeral --after isha"]
    answers = simulate(only: [], () => tasks.map(asked, line => run_command(line)))
    expect answers.all(answer => answer.exit_code == 0)
    expect plan().count("FUNERAL") == 1 and plan().contains("20:20  FUNERAL-1, after isha")
    expect plan().contains("20:35  TARAWEEH, after isha")
  })
}

test "what was saved before gatherings could follow keeps its meaning" {
  with_example(() => {
    saved = `{"moves":[[{"date":"2027-03-03","name":"taraweeh"},[{"from":"2027-03-03T20:00:00Z",`
      + `"to":"2027-03-03T20:30:00Z","entered":"2027-03-03T08:00:00Z"}]]],"funerals":{"2027-03-03":`
      + `[{"name":"funeral-1","start":"2027-03-03T13:15:00Z","is_canceled":false}]}}`
    write_file("state/entries.json", saved)
    start_in_ramadan("09:00")
    expect accept("delay dhuhr 13:20").size == 1
    expect plan().contains("13:15  FUNERAL-1, protected")
    expect plan().contains("20:30  TARAWEEH, moved from 20:00")
  })
}

test "a funeral can follow its prayer into another, and only its call is made there" {
  with_example(() => {
    start_at("2027-03-03T14:00")
    accept("funeral --after asr")
    expect accept("delay asr 17:45")[1..] == ["funeral-1 on 2027-03-03 is now at 18:00"]
    expect plan().contains("17:52  MAGHRIB, protected 17:50 to 18:05")
    expect watch_until("2027-03-03T18:30").filter(line => not line.contains("relay"))
      == ["17:40 {phones}", "17:59 Please form rows for the funeral prayer."]
  })
}
