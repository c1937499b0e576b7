const example: [u8] = embed "../example/rules.json"

fn refusal(was: Str, now: Str) -> Text {
  _ = Rules.parse(example.replace(was, now)) catch problem { return problem.message }
  "accepted"
}

test "the example's rules are read" {
  rules = Rules.parse(example)
  expect rules.gatherings["jumuah"].lasts == 40
  expect rules.equipment["lights"].needs[1] == Need { kinds: ["jumuah"], before: 60, after: 30 }
  expect rules.announcements["leave-quietly"].when == :after(5)
  expect rules.announcements["leave-quietly"].is_routine
}

test "a mistake in the rules is named" {
  expect refusal("Europe/London", "London") == "there's no time zone named London"
  expect refusal(`["jumuah"]`, `["juma"]`) == "lights is for juma, which isn't a gathering"
  expect refusal(`"isha"]`, `"esha"]`) == "leave-quietly is for esha, which isn't a gathering"
  expect refusal(`"asr"`, `"funeral-1"`) == "funeral-1 is kept for a funeral that staff add"
  expect refusal("funeral", "janazah") == "the gatherings have to include funeral"
  expect refusal("quiet_before", "quite_before").contains("quite_before")
  expect refusal(`"lasts": 40`, `"lasts": 0`).contains("must be 1 to 1440")
  expect refusal(`["echo", "relay", "1", "on"]`, "[]").contains("has to name a program")
}
