import ./samples { at, between, prayer }

const lights = Equipment {
  on: ["on"],
  off: ["off"],
  needs: [Need { before: 20, after: 10 }, Need { kinds: ["jumuah"], before: 60 }],
  join_within: 15,
}

test "gatherings that are close share one run" {
  day = [prayer("asr", "16:00"), prayer("maghrib", "18:00"), prayer("isha", "18:55")]
  expect runs(lights, day, at("09:00"), false)
    == [between("15:40", "16:20"), between("17:40", "19:15")]
  expect runs(lights, day, at("16:20"), true) == [between("17:40", "19:15")]
}

test "a need applies only to the gatherings that it names" {
  expect should_be_on(lights, [prayer("jumuah", "13:00")], at("12:00"), false)
  expect not should_be_on(lights, [prayer("dhuhr", "13:00")], at("12:00"), false)
}

test "what's running isn't switched off just before it's needed" {
  evening = [prayer("isha", "19:00")]
  expect should_be_on(lights, evening, at("18:25"), true)
  expect not should_be_on(lights, evening, at("18:24"), true)
  expect not should_be_on(lights, evening, at("18:25"), false)
}
