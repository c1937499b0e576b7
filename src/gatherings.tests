import ./announcements
import ./equipment
import ./rules { Announcement, Equipment, Need, Rules }
import ./samples { today }
import ./timetable { Timetable }

test "the longest rules find their gathering, in the furthest zones" {
  day_long = Kind { lasts: 1440 }
  approved = Rules {
    time_zone: each("Pacific/Kiritimati", "Etc/GMT+12"),
    gatherings: Map.of_pairs([("vigil", day_long), ("funeral", day_long)]),
  }

  written = "date,vigil\n{today},{each("00:00", "47:59")}"
  timetable = Timetable.parse(written, approved, approved.zone())
  mosque = Mosque { rules: approved, zone: approved.zone(), timetable }
  start = timetable.days[today]["vigil"]

  early = start - 48h
  heating = Equipment {
    on: ["on"],
    off: ["off"],
    needs: [Need { before: 1440 }],
    join_within: 1440,
  }

  expect equipment.should_be_on(heating, near(mosque, early), early, true)

  late = start + 72h + 59s
  all = near(mosque, late)
  thanks = Announcement { command: ["say"], when: :after(1440), max_wait: 1440 }
  expect announcements.cues(Map.of_pairs([("thanks", thanks)]), all)
    .any(cue => cue.may_begin(all, Set(), late))
}
