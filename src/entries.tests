// What a restart keeps of staff's changes.
import server/scenarios { main_host, run_command, set_disk_fault, wait, write_file }
import ./scenes {
  Stop, accept, commands_run, edit_file, plan, plan_for, restart, serve_line, start_again, start_at,
  stop, text_of, wait_until, watch_until, with_example,
}

with scenarios

// A file in today's layout, with every field.
const entries_file: [u8] = embed "../test/entries.json"

test "a delay that a failing disk refused doesn't come into force at a restart" {
  with_example(() => {
    start_at("2027-03-03T13:59")
    accept("delay asr 16:30")
    wait_until("2027-03-03T14:00", and_then: 1s)
    set_disk_fault(:error_after(1))
    expect run_command("delay isha 21:00").exit_code == 1
    wait(1s)
    set_disk_fault(:ok)
    how = each(Stop.all)
    if how != :cleanly { wait_until("2027-03-03T14:02") }
    restart(how)
    expect plan().contains("19:30  ISHA") and plan().contains("16:30  ASR")
    wait_until("2027-03-03T19:56")
    expect watch_until("2027-03-03T20:10").last() == "20:05 relay 1 off"
  })
}

test "whatever a failing disk refused, a restart after it recovers keeps the plan in force" {
  with_example(() => {
    request = each(
      "delay isha 21:00",
      "funeral 15:30",
      "funeral --after asr",
      "cancel funeral-1",
      "ramadan 2027-03-06",
      "shawwal 2027-03-04",
      "reload",
    )
    start_at("2027-03-03T14:00")
    accept("funeral 15:00")
    accept("ramadan 2027-02-03")
    edit_file("times.csv", "17:52,19:30", "17:55,19:30")
    before = plan_for("2027-03-03")
    set_disk_fault(each(:full, :error_after(0), :error_after(1)))
    expect run_command(request).stderr.contains("couldn't be saved")
    wait(each(1s, 150s))
    set_disk_fault(:ok)
    how = each(Stop.all)
    if how != :cleanly { wait(1m) }
    stop(how)
    write_file("times.csv", "")  // So the start goes by the state folder alone.
    start_again()
    expect plan_for("2027-03-03") == before
  })
}

// Returns the plans that show all six.
fn make_six_changes() -> Text {
  accept("delay isha 21:00")
  accept("funeral 14:00")
  accept("funeral --after asr")
  accept("cancel funeral-1")
  accept("ramadan 2027-02-08")
  accept("shawwal 2027-03-09")
  plan_for("2027-03-03") + plan_for("2027-03-09")
}

fn expect_no_start(file: Str, damaged: Str) {
  (sound, commands) = (text_of(file), commands_run())
  write_file(file, damaged)
  since = scenarios.checkpoint()
  start_again()
  expect (damaged, main_host().take_service_exit_codes()) == (damaged, [1])
  expect since.was_logged("miqat: {file}: ")
  expect text_of(file) == damaged and commands_run() == commands
  write_file(file, sound)
}

test "a damaged name in the saved changes stops the daemon from starting, until it's put right" {
  with_example(() => {
    file = "state/entries.json"
    start_at("2027-03-03T10:00")
    before = make_six_changes()
    stop(:cleanly)
    for name in ["moves", "funerals", "ramadans", "eid", "after", "is_canceled"] {
      expect_no_start(file, text_of(file).replace("\"{name}\":", "\"x{name[1..]}\":"))
    }

    start_again()
    expect plan_for("2027-03-03") + plan_for("2027-03-09") == before
  })
}

type Damage = misspelled | removed

// Returns each way to damage one field at any depth, with the field's name.
fn with_damage(tree: json.Tree, damage: Damage) -> List<(Text, json.Tree)> {
  var found = List<(Text, json.Tree)>()
  if tree is :list(items) {
    for i, item in items {
      for (name, damaged) in with_damage(item, damage) {
        found.push((name, :list(items[..i] + [damaged] + items[i + 1..])))
      }
    }
  }

  :object(fields) = tree else return found
  for i, field in fields.names {
    var whole = copy tree
    for (name, damaged) in with_damage(fields.values[i], damage) {
      _ = whole.put(field, damaged)
      found.push((name, whole))
    }

    _ = whole.remove(field)
    if damage == :misspelled { _ = whole.put("x{field[1..]}", fields.values[i]) }
    found.push((field, whole))
  }

  found
}

// A sound file can lack the `optional` names. A date is the name of that day's list of funerals.
fn expect_each_damage_noticed(file: Str, optional: [Str]) {
  for damage in Damage.all {
    for (name, damaged) in with_damage(json.parse(text_of(file)).tree(), damage) {
      if damage == :removed and optional.has(name) { continue }
      expect_no_start(file, damaged.json())
    }
  }
}

test "no field of any saved file can be misspelled, nor be missing if it's always written" {
  with_example(() => {
    start_at("2027-03-03T10:00")
    _ = make_six_changes()
    scenes.set_clock("2027-03-03T21:19")
    accept("ramadan 2027-02-01")  // Taraweeh has begun, so it keeps its season.
    accept("shawwal 2027-03-02")
    scenes.set_clock("2027-03-04T05:35")
    wait(1m)
    stop(:cleanly)
    expect text_of("state/entries.json").contains("ramadan_evenings")
    expect text_of("state/announced.json").contains("silence-phones")

    file = "state/{each("entries", "announced", "timetable")}.json"
    expect_each_damage_noticed(file, optional: ["after", "eid", "2027-03-03"])
  })
}

test "a misspelled or missing field in an earlier version's entries stops a start" {
  with_example(() => {
    file = "state/entries.json"
    start_at("2027-03-03T10:00")
    stop(:cleanly)
    write_file(file, scenes.entries_without_readings)
    expect_each_damage_noticed(file, optional: ["after", "is_given", "2027-03-28", "2027-03-29"])
    expect_no_start(file, text_of(file).replace(`"ramadans":[]`, `"ramadans":null`))
    for clock in ["14:00", "18:45"] {
      expect_no_start(file, text_of(file).replace("29T{clock}", "09T{clock}"))
    }
  })
}

test "the saved changes of each earlier version still open" {
  with_example(() => {
    fields: List<Text> = [
      `"moves":[[{"date":"2027-03-03","name":"isha"},[{"from":"2027-03-03T19:30:00.000Z",`
        + `"to":"2027-03-03T21:00:00.000Z","entered":"2027-03-03T09:38:11.352099Z"}]]]`,
      `"funerals":{"2027-03-03":`
        + `[{"name":"funeral-1","start":"2027-03-03T14:00:00.000Z","is_canceled":false}]}`,
      `"ramadans":[{"first_day":"2027-02-08"}],"kept_seasons":[]`,
    ]
    version = each(1..=3)
    write_file("state/entries.json", "\{{fields[..version].join(",")}}")
    start_at("2027-03-03T10:00")
    lines = ["21:00  ISHA, moved from 19:30", "14:00  FUNERAL-1", "in Ramadan"]
    expect lines[..version].all(line => plan().contains(line))
  })
}

test "a saved time that's days from its date stops the daemon from starting" {
  with_example(() => {
    start_at("09:00")
    accept(each("funeral 20:00", "delay isha 20:00"))
    stop(:cleanly)
    saved = text_of("state/entries.json")
    write_file("state/entries.json", saved.replace("03-01T20:00", "03-09T20:00"))
    expect run_command(serve_line).stderr.starts_with("miqat: state/entries.json: ")
  })
}

test "a start saves the entries again, byte for byte in today's layout" {
  with_example(() => {
    write_file("state/entries.json", concat([" ", entries_file]))
    start_at("2027-03-03T10:00")
    expect text_of("state/entries.json") == entries_file.utf8_lossy()
  })
}

test "damage to the saved entries is described in terms of the layout that they were saved in" {
  with_example(() => {
    earlier = scenes.entries_without_readings
    (sound, from, to, reason) = each(
      (entries_file, `"shown":`, `"shewn":`, "shewn isn't allowed here. Did you mean shown?"),
      (entries_file, `"is_given":true,`, "", `"moves[1][1][0].is_given": is needed`),
      (earlier, `"ramadans":[],`, "", `"ramadans": is needed`),
      (
        earlier,
        `"is_given":`,
        `"is_gaven":`,
        "is_gaven isn't allowed here. Did you mean is_given?",
      ),
    )
    write_file("state/entries.json", sound.replace(from, to))
    answer = run_command(serve_line)
    expect answer.exit_code == 1 and answer.stderr.ends_with("{reason}\n")
  })
}
