import server/scenarios { main_host, run_command }
import ./scenes { accept, commands_run, plan, plan_for, start_at, with_example }

with scenarios

// Sends the pieces a second apart, and returns the reply.
fn send_raw(pieces: [Text], then_finishes: Bool = false) -> Text {
  main_host().run_function(() => {
    connection = net.connect_at("socket")
    for piece in pieces {
      connection.add(piece)
      _ = tasks.sleep(1s)
    }

    if then_finishes { Net.shutdown(connection) }
    (connection.next() else []).utf8_lossy()
  })
}

test "day prints what's left to do" {
  with_example(() => {
    expect run_command("day").stderr.starts_with("miqat: can't reach the daemon")
    start_at("13:05")
    expect plan().starts_with("""
      Monday 1 March 2027
        13:05  lights still on
        13:05  ventilation still on
        13:05  DHUHR began at 13:00, protected 12:58 to 13:13
        13:20  ventilation off
      """)
    expect plan_for("2027-03-05").contains("11:45  lights on")
  })
}

test "a request may come in pieces, and a bad one is refused" {
  with_example(() => {
    start_at("09:00")
    expect send_raw([`{"request"`, `:"day"}`, "\n"]).starts_with(`{"ok":"Monday`)
    expect send_raw(["day\n"]).starts_with(`{"refused":`)
    expect send_raw(["x".repeat(5000)]).trim() == `{"refused":"the request is too long"}`
  })
}

test "a request with no final newline is answered once the caller has finished" {
  with_example(() => {
    start_at("2027-03-03T09:00")
    expect send_raw([`{"request":"funeral","time":"14:00"}`], then_finishes: true)
      .starts_with(`{"ok":"funeral-1 on 2027-03-03 is at 14:00`)
    before = plan()
    expect before.contains("14:00  FUNERAL-1")
    expect send_raw([`{"request":"fun`], then_finishes: true).starts_with(`{"refused":`)
    expect send_raw([], then_finishes: true) == ""
    expect plan() == before
  })
}

test "a funeral has a time or a prayer to be after, and not both" {
  with_example(() => {
    start_at("2027-03-03T09:00")
    fields = each("", `,"time":"14:00","after":"dhuhr"`)
    expect send_raw([`{"request":"funeral"` + fields + "}\n"]).starts_with(`{"refused":`)
    expect send_raw([`{"request":"funeral","after":"dhuhr"}`, "\n"])
      .starts_with(`{"ok":"funeral-1 on 2027-03-03 is at 13:15, after dhuhr`)
  })
}

test "an announcement is asked for by its name alone, and is told the time of day" {
  with_example(() => {
    (date, time_of_day) = each(("2027-03-03", "10:00"), ("2027-06-21", "11:00"))
    start_at("{date}T10:00")
    before = commands_run()
    for fields in ["", `,"announcement":"iftar","date":"2027-03-03"`] {
      expect send_raw([`{"request":"announce"` + fields + "}\n"]).starts_with(`{"refused":`)
    }

    // A connection carries only one request, however many lines it has and however it ends.
    request = `{"request":"announce","announcement":"iftar"}`
    expect send_raw([request + each("", "\n", "\n{request}\n")], then_finishes: true).trim()
      == `{"ok":"playing iftar\n"}`
    expect commands_run() == before + ["Iftar is served in the hall."]
    variables = Exec.start_settings.last()?.env else []
    expect variables.map(variable => "{variable.name}={variable.value}")
      == ["MIQAT_GATHERING=", "MIQAT_TIME={time_of_day}"]
  })
}

// A padded request is within a byte of the longest that's allowed.
type Spare = Int where -1 <= it <= 1
type Line = whole | cut_short(u8) | padded(Spare) | other(Text)

test "whatever a caller sends, finishing gets the reply that a newline does" (
  line: Line,
  pause: u8,
) {
  request = `{"request":"day","date":"2027-03-05"}`
  sent: Text = match line {
    :whole => request
    :cut_short(size) => request.first_bytes(Int(size) % request.size)
    :padded(spare) => request.pad_end(4096 + spare)
    :other(text) => text
  }

  first: Text = sent.first_bytes(Int(pause))
  with_example(() => {
    start_at("09:00")
    expected = if sent.is_empty() { "" } else { send_raw(["{sent}\n"]) }
    expect expected.is_empty() == sent.is_empty()
    expect send_raw([first, sent[first.size..]], then_finishes: true) == expected
  })
}

test "the first and last dates don't stop the daemon" {
  with_example(() => {
    start_at("09:00")
    accept("day --date {each("0000-01-01", "9999-12-30")}")
    expect run_command("day --date 9999-12-31")
      == scenes.refused("that day ends after the year 9999")
  })
}
