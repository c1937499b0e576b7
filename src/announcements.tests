import ./samples { at, prayer }

const reminder = Announcement { command: ["say"], when: :before(15), max_wait: 20 }

fn cue_for(rule: Announcement, gathering: Gathering) -> Cue {
  cues(Map.of_pairs([("reminder", rule)]), [gathering])[0]
}

// When the announcement for a lecture begins, if maghrib is protected from 17:58 to 18:13.
fn beside_maghrib(rule: Announcement, start: Str) -> Moment? {
  lecture = prayer("lecture", start)
  cue_for(rule, lecture).next_chance([prayer("maghrib", "18:00"), lecture], at("09:00"))
}

test "a routine announcement waits for another gathering's prayer to end" {
  expect beside_maghrib(reminder, "18:12") == at("17:57")
  expect beside_maghrib(reminder, "18:20") == at("18:13")
  expect beside_maghrib(Announcement { ..reminder, is_routine: false }, "18:20") == at("18:05")
}

test "one that can't wait long enough is skipped" {
  expect beside_maghrib(Announcement { ..reminder, max_wait: 8 }, "18:20") == at("18:13")
  expect beside_maghrib(Announcement { ..reminder, max_wait: 7 }, "18:20") is none
}

test "one that belongs before a gathering is never made after it" {
  expect beside_maghrib(Announcement { ..reminder, max_wait: 600 }, "18:14") is none
}

test "a late one isn't started on the very edge of a protected period" {
  isha = prayer("isha", "19:30")
  cue = cue_for(reminder, isha)
  expect cue.may_begin([isha], Set(), at("19:28") - 3s)
  expect not cue.may_begin([isha], Set(), at("19:28") - 1s)
}

test "one that was made isn't made again at a new time" {
  made = Set.of([cue_for(reminder, prayer("isha", "19:30")).occasion])
  later = prayer("isha", "20:00")
  expect cue_for(reminder, later).may_begin([later], Set(), at("19:45"))
  expect not cue_for(reminder, later).may_begin([later], made, at("19:45"))
}
