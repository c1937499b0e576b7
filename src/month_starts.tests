import server/scenarios { run_command }
import ./scenes { accept, plan, plan_for, refused, restart, start_at, with_example }

with scenarios

test "Ramadan's gatherings and rules wait for staff to confirm it" {
  with_example(() => {
    start_at("18:00")
    expect not plan().contains("TARAWEEH") and not plan().contains("iftar")
    accept("ramadan 2027-03-02")
    restart(:power_cut, and_then: 0s)
    after = plan()
    (tonight, some(tomorrow)) = after.cut_text("2 March 2027, in Ramadan") else panic("no heading")
    expect tonight.contains("20:00  TARAWEEH") and tonight.contains("21:35  lights off")
    expect not tonight.contains("iftar") and tonight.contains("the eve of Ramadan")
    expect tomorrow.contains("17:20  ventilation on")
    expect plan_for("2027-03-02").contains("18:03  announce iftar")
  })
}

test "confirming Shawwal drops that night's taraweeh, and chooses the day of Eid" {
  with_example(() => {
    start_at("2027-03-08T19:00")
    accept("ramadan 2027-02-08")
    expect plan().contains("TARAWEEH") and not plan().contains("EID")
    accept("shawwal 2027-03-09")
    expect not plan().contains("TARAWEEH") and plan().contains("08:00  EID")
    expect not plan_for("2027-03-10").contains("EID")
  })
}

test "news of the moon during taraweeh leaves it lit and protected" {
  with_example(() => {
    start_at("2027-03-08T20:45")
    accept("ramadan 2027-02-08")
    after = run_command("shawwal 2027-03-09").stdout
    expect after.contains("TARAWEEH began at 20:15") and after.contains("21:50  lights off")
  })
}

test "news of the moon spares taraweeh from the first minute of its quiet time" {
  with_example(() => {
    (clock, is_kept) = each(("20:12", false), ("20:13", true))
    start_at("2027-03-08T{clock}")
    accept("ramadan 2027-02-08")
    expect run_command("shawwal 2027-03-09").stdout.contains("20:15  TARAWEEH") == is_kept
  })
}

test "correcting Ramadan drops Eid, until Shawwal is confirmed again" {
  with_example(() => {
    start_at("2027-03-03T14:00")
    accept("ramadan 2027-02-08")
    accept("shawwal 2027-03-09")
    accept("ramadan 2027-02-09")
    expect plan_for("2027-03-09").starts_with("Tuesday 9 March 2027, in Ramadan\n")
    expect not plan_for("2027-03-09").contains("EID")
    expect run_command("shawwal 2027-03-08")
      == refused("no confirmed Ramadan begins 28 to 30 days before 2027-03-08")
    accept("shawwal 2027-03-10")
    expect plan_for("2027-03-10").contains("08:00  EID")
  })
}
