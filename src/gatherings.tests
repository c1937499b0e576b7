import ./announcements
import ./clock_time { ClockTime }
import ./delays
import ./equipment
import ./funerals
import ./rules { Announcement, Equipment, Need, Rules }
import ./samples { today }
import ./timetable { Timetable }
import ./requests

test "the longest rules find their gathering, in the furthest zones" {
  day_long = Timing { lasts: 1440 }
  approved = Rules {
    time_zone: each("Pacific/Kiritimati", "Etc/GMT+12"),
    gatherings: Map.of_pairs([("vigil", day_long), ("funeral", day_long)]),
  }

  written = "date,vigil\n{today},{each("00:00", "47:59")}"
  timetable = Timetable.parse(written, approved, approved.zone())
  mosque = Mosque { rules: approved, zone: approved.zone(), timetable }
  start = timetable.days[today]["vigil"]

  early = start - 48h
  heating = Equipment {
    on: ["on"],
    off: ["off"],
    needs: [Need { before: 1440 }],
    join_within: 1440,
  }

  expect equipment.should_be_on(heating, near(mosque, early), early, true)

  late = start + 72h + 59s
  all = near(mosque, late)
  thanks = Announcement { command: ["say"], when: :after(1440), max_wait: 1440 }
  expect announcements.cues(Map.of_pairs([("thanks", thanks)]), all)
    .any(cue => cue.may_begin(all, Set(), late))
}

test "the longest rules find a follower that waits for the longest gaps" {
  day_long = Timing { lasts: 1440 }
  approved = Rules {
    time_zone: "Etc/GMT+12",
    gatherings: Map.of_pairs([
      ("isha", day_long),
      ("vigil", Timing { ..day_long, follows: "isha", gap: 1440 }),
      ("funeral", Timing { ..day_long, gap: 1440 }),
    ]),
  }

  timetable = Timetable.parse("date,isha,vigil\n{today},47:58,00:00", approved, approved.zone())
  var mosque = Mosque { rules: approved, zone: approved.zone(), timetable }
  now = samples.at("00:00")
  mosque.entries =
    funerals.add(mosque, requests.Funeral { after: "isha", date: today }, now).entries
  later = requests.Delay {
    gathering: "isha",
    time: ClockTime { hour: 47, minute: 59 },
    date: today,
  }

  mosque.entries = delays.delay(mosque, later, now).entries

  start = timetable.days[today]["isha"] + 1m + 96h
  expect near(mosque, start + 72h + 59s).any(each => each.kind == "vigil" and each.start == start)
}
