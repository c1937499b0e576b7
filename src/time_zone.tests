// What becomes of staff's times when the rules' time zone is corrected.
import io
import server/scenarios { main_host, write_file }
import ./scenes {
  accept, commands_run, edit_file, phones, plan_for, restart, set_zone, start_at, times_run,
  watch_until, with_example,
}

with scenarios

// The plan's gatherings, without their protected periods.
fn gatherings_on(date: Str) -> List<Text> {
  plan = plan_for(date)
  plan.lines()
    .filter(line => line.contains(", protected"))
    .map(line => "{line.cut_text(", protected").0.trim()}")
}

const summer_timetable = "date,dhuhr,asr,maghrib,isha\n2027-03-29,13:30,17:30,19:32,21:00\n"

fn expect_summer_times(funeral_on_the_28th: Str) {
  expect gatherings_on("2027-03-29") == [
    "13:30  DHUHR",
    "14:00  FUNERAL-1",
    "18:45  ASR, moved from 17:30",
    "19:32  MAGHRIB",
    "21:15  ISHA, moved from 21:00",
    "21:35  FUNERAL-2, after isha",
  ]
  expect gatherings_on("2027-03-30") == ["00:10  FUNERAL-3"]
  expect gatherings_on("2027-03-28") == ["{funeral_on_the_28th}  FUNERAL-1"]
}

test "staff's times keep their date and clock time when the zone is corrected" {
  with_example(() => {
    set_zone("UTC")
    write_file("times.csv", summer_timetable)
    start_at("2027-03-03T10:00")
    accept("funeral 14:00 --date 2027-03-29")
    accept("delay asr 18:45 --date 2027-03-29")
    accept("delay isha 21:15 --date 2027-03-29")
    accept("funeral --after isha --date 2027-03-29")
    accept("funeral 24:10 --date 2027-03-29")
    accept("funeral 01:30 --date 2027-03-28")
    for _ in 0..2 {
      set_zone("Europe/London")
      restart(:cleanly)
      expect_summer_times("02:00")
    }

    accept("funeral 15:00")
    set_zone("UTC")
    restart(:cleanly)
    expect_summer_times("01:30")
  })
}

test "an earlier version's times count as entered in the zone of the first start on them" {
  with_example(() => {
    set_zone("UTC")
    write_file("times.csv", summer_timetable)
    write_file("state/entries.json", scenes.entries_without_readings)
    start_at("2027-03-03T10:00")
    expect_summer_times("01:30")
    set_zone("Europe/London")
    restart(:cleanly)
    expect_summer_times("02:00")
  })
}

test "a time that the new zone's clocks show twice means the first" {
  with_example(() => {
    set_zone("UTC")
    start_at("2027-10-31T00:20")
    accept("funeral 01:30")
    set_zone("Europe/London")
    restart(:cleanly)
    expect watch_until("2027-10-31T01:40").filter(line => line.contains("rows"))
      == ["00:29 Please form rows for the funeral prayer."]
  })
}

test "giving the time that a skipped one had become makes that its reading" {
  with_example(() => {
    set_zone("UTC")
    start_at("2027-03-28T00:00")
    accept("funeral 00:30")
    accept("delay funeral-1 01:30")
    set_zone("Europe/London")
    restart(:cleanly)
    accept("delay funeral-1 02:00")
    set_zone("UTC")
    restart(:cleanly)
    expect gatherings_on("2027-03-28") == ["02:00  FUNERAL-1, moved from 00:30"]
  })
}

test "a restart leaves a funeral that followed into the repeated hour where it was" {
  with_example(() => {
    write_file("times.csv", "date,isha\n2027-10-30,25:50\n")
    start_at("2027-10-30T12:00")
    accept("funeral --after isha")
    edit_file("times.csv", "25:50", "")
    accept("reload")
    set_zone("Europe/London")
    restart(:cleanly)
    scenes.set_clock("2027-10-31T00:00")
    expect watch_until("2027-10-31T01:20").filter(line => line.contains("rows"))
      == ["01:09 Please form rows for the funeral prayer."]
  })
}

test "a corrected zone repeats no announcement, and leaves the lights on for those who wait" {
  with_example(() => {
    set_zone("UTC")
    write_file("times.csv", summer_timetable)
    start_at("2027-03-29T20:56")
    accept("delay isha 23:45")
    seen = commands_run().size
    set_zone("Europe/London")
    restart(:cleanly)
    expect commands_run()[seen..] == ["relay 1 on", "relay 2 on"]
    expect watch_until("2027-03-29T23:25")
      == ["23:05 Please leave quietly.", "23:10 relay 2 off", "23:20 relay 1 off"]
    expect times_run(phones) == 1
  })
}

test "a time at the end of the calendar doesn't stop a start in another zone" {
  with_example(() => {
    start_at("2027-03-03T10:00")
    accept("funeral 23:50 --date 9999-12-31")
    for name in ["Pacific/Pago_Pago", "Pacific/Pago_Pago", "Pacific/Kiritimati", "UTC"] {
      set_zone(name)
      restart(:cleanly)
      accept("day")
    }
  })
}

table Place | zone_name: Str {
  utc       | "UTC"
  london    | "Europe/London"
  paris     | "Europe/Paris"
  kathmandu | "Asia/Kathmandu"
  far_west  | "Pacific/Pago_Pago"
  far_east  | "Pacific/Kiritimati"
}

// Europe's clocks change in these nights.
table Night | date: Str    | next_date: Str {
  spring    | "2027-03-27" | "2027-03-28"
  autumn    | "2027-10-30" | "2027-10-31"
}

type Places = List<Place> where 1 <= it.size <= 3
type QuartersAfterMidnight = Int where 0 <= it <= 14

// That time, or else the first after it that the place's clocks show.
table first_shown(place: Place, night: Night, quarters: Int) -> Int {
  :london | :spring | 4..=7  => 8
  :paris  | :spring | 8..=11 => 12
  _       | _       | _      => quarters
}

type Entry = funeral | delayed_funeral | undone_delay | delayed_isha

fn enter(entry: Entry, quarters: Int, night: Night) {
  clock = "{24 + quarters / 4}:{(quarters % 4 * 15).zero_pad(2)}"
  requests: List<Text> = match entry {
    :funeral => ["funeral {clock}"]
    :delayed_funeral => ["funeral {clock}", "delay funeral-1 30:00"]
    :undone_delay => ["funeral {clock}", "delay funeral-1 30:00", "delay funeral-1 {clock}"]
    :delayed_isha => ["funeral --after isha", "delay isha {clock}"]
  }

  for request in requests { accept("{request} --date {night.date}") }
}

test "through any zones, the plan is as if staff had entered their times in the last" (
  night: Night,
  quarters: QuartersAfterMidnight,
  entry: Entry,
  first: Place,
  later: Places,
) {
  last = later.last() else panic("there's at least one")
  entered = first_shown(first, night, quarters)
  with_example(() => {
    set_zone(first.zone_name)
    write_file("times.csv", "date,isha\n{night.date},21:00\n")
    start_at("2027-03-03T10:00")
    enter(entry, entered, night)
    for place in later {
      set_zone(place.zone_name)
      restart(:cleanly)
      accept("ramadan 2027-02-08")  // This saves them again.
    }

    kept = plan_for(night.date) + plan_for(night.next_date)
    main_host().run_function(() => io.remove("state/entries.json"))
    set_zone(last.zone_name)
    restart(:cleanly)
    enter(entry, first_shown(last, night, entered), night)
    expect kept == plan_for(night.date) + plan_for(night.next_date)
  })
}

test "two funerals in an hour that the new zone skips stay two" {
  with_example(() => {
    set_zone("UTC")
    start_at("2027-03-03T14:00")
    accept("funeral 01:15 --date 2027-03-28")
    accept("funeral 01:30 --date 2027-03-28")
    set_zone("Europe/London")
    restart(:cleanly)
    expect gatherings_on("2027-03-28") == ["02:00  FUNERAL-1", "02:00  FUNERAL-2"]
    for name in ["funeral-1", "funeral-2"] {
      expect plan_for("2027-03-28").contains("00:59  announce funeral-call for {name}\n")
    }

    accept("reload")
    set_zone("UTC")
    restart(:cleanly)
    expect gatherings_on("2027-03-28") == ["01:15  FUNERAL-1", "01:30  FUNERAL-2"]
  })
}
