import server/scenarios { run_command, wait, write_file }
import ./delays
import ./funerals
import ./requests { Cancel, Delay }
import ./rules
import ./samples
import ./scenes { accept, plan, refused, start_at, with_example }
import ./timetable { Timetable }

with scenarios

test "an isha after midnight is still that evening's" {
  with_example(() => {
    write_file("times.csv", "date,isha\n2027-03-01,24:10\n2027-03-02,24:10\n")
    start_at(each("23:55", "2027-03-02T00:05"))
    expect run_command("delay isha 24:20").stdout.starts_with("isha on 2027-03-01 is now")
    expect plan().contains("00:20  ISHA, moved from 00:10")
  })
}

test "a time that has just passed doesn't delay the next night's isha" {
  with_example(() => {
    write_file("times.csv", "date,isha\n2027-03-01,24:10\n2027-03-02,24:10\n")
    start_at("2027-03-02T00:21")
    expect run_command("delay isha 24:20")
      == refused("the isha at 00:10 is listed under 2027-03-01, so give the date that you mean")
  })
}

test "just after midnight, the name of last evening's funeral doesn't change today's" {
  with_example(() => {
    start_at("23:58")
    accept("funeral 24:10")
    accept("funeral 14:00 --date 2027-03-02")
    wait(4m)
    expect plan().contains("00:10  FUNERAL-1")
    expect run_command(each("cancel funeral-1", "delay funeral-1 00:20")) == refused(
      "the funeral-1 at 00:10 is listed under 2027-03-01, so give the date that you mean"
    )
    expect plan().contains("14:00  FUNERAL-1")
  })
}

// Each is a count of minutes after the midnight that begins 2 March, in UTC.
type NearMidnight = Int where -60 <= it <= 60
type OnFirstDate = Int where -720 <= it <= 120
type OnSecondDate = Int where 0 <= it <= 840

// A new time is written for the first date, as in 24:20, or for the second, as in 00:20.
type Asked = cancel | delay(is_written_for_first: Bool)

test "a request with no date never passes over the nearest funeral of that name" (
  minute: NearMidnight,
  first: OnFirstDate,
  second: OnSecondDate,
  asked: Asked,
) {
  midnight = samples.at("00:00") + 24h
  now = midnight + 1m * minute
  dates = [samples.today, time.date(midnight)]
  starts = [midnight + 1m * first, midnight + 1m * second]
  example = rules.Rules.parse(samples.example_rules)
  timetable = Timetable.parse("date\n", example, example.zone())
  var mosque = Mosque { rules: example, zone: example.zone(), timetable }
  for i, date in dates {
    _ = mosque.entries.add_funeral(example.zone(), date, starts[i])
  }

  // If it isn't refused, this is the one that the README says is meant.
  usual = match asked {
    :cancel => if minute < 0 { 0 } else { 1 }
    :delay(is_written_for_first) => if minute < 0 or is_written_for_first { 0 } else { 1 }
  }

  // A funeral is protected until 15 minutes after its start.
  away = [(first - minute).abs(), (second - minute).abs()]
  other = 1 - usual
  is_passed_over = away[other] < away[usual] and now < starts[other] + 15m
  expected: List<Date> = if is_passed_over { [] } else { [dates[usual]] }
  expect dates_changed(mosque, asked, usual, none, now) == expected
  for i, date in dates { expect dates_changed(mosque, asked, i, date, now) == [date] }
}

// Asks about funeral-1, and lists the dates on which it then differs. A delay is until 14:30 on the
// second date, which is 38:30 on the first.
fn dates_changed(mosque: Mosque, asked: Asked, day: Int, date: Date?, now: Moment) -> List<Date> {
  clock = ClockTime { hour: if day == 0 { 38 } else { 14 }, minute: 30 }
  change = match asked {
    :cancel => funerals.cancel(mosque, Cancel { funeral: "funeral-1", date }, now)
    :delay(_) => delays.delay(mosque, Delay { gathering: "funeral-1", time: clock, date }, now)
  } catch _ {
    return []
  }

  after = Mosque { ..mosque, entries: change.entries }
  mosque.entries.funerals.keys()
    .filter(each => gatherings.on_date(after, each) != gatherings.on_date(mosque, each))
}
