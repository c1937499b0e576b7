import ./samples { example_rules }

fn refusal(was: Str, now: Str) -> Text {
  _ = Rules.parse(example_rules.replace(was, now)) catch problem { return problem.message }
  "accepted"
}

test "the example's rules are read" {
  rules = Rules.parse(example_rules)
  expect rules.gatherings["jumuah"].lasts == 40
  expect rules.equipment["lights"].needs[1] == Need { kinds: ["jumuah"], before: 60, after: 30 }
  expect rules.announcements["leave-quietly"].when == :after(5)
  expect rules.announcements["leave-quietly"].is_routine
}

test "a mistake in the rules is named" {
  expect refusal("Europe/London", "London") == "there's no time zone named London"
  expect refusal(`["jumuah"]`, `["juma"]`) == "lights is for juma, which isn't a gathering"
  expect refusal(`"isha"]`, `"esha"]`) == "leave-quietly is for esha, which isn't a gathering"
  expect refusal(`"asr"`, `"funeral-1"`) == "funeral-1 is kept for a funeral that staff add"
  expect refusal("funeral", "janazah") == "the gatherings have to include funeral"
  expect refusal("quiet_before", "quite_before").contains("quite_before")
  expect refusal(`"lasts": 40`, `"lasts": 0`).contains("must be 1 to 1440")
  expect refusal(`["echo", "relay", "1", "on"]`, "[]").contains("has to name a program")
}

fn refusal_with(name: Str, fields: Str) -> Text {
  refusal("\"{name}\": \{", "\"{name}\": \{ {fields},")
}

test "a follower or a funeral may have a gap, and nothing else may" {
  expect refusal_with("eid", `"follows": "fajr", "gap": 0`) == "accepted"
  expect refusal_with("funeral", `"gap": 1440`) == "accepted"
  expect refusal_with("funeral", `"gap": 1441`).contains("must be 0 to 1440")
  name = each("isha", "eid")
  expect refusal_with(name, `"gap": 5`) == "{name} has a gap, but follows nothing"
}

test "the six prayers can be followed, and neither they nor a funeral can follow" {
  name = each("fajr", "dhuhr", "jumuah", "asr", "maghrib", "isha", "funeral")
  expect (refusal_with("eid", "\"follows\": \"{name}\"") == "accepted") == (name != "funeral")
  expect refusal_with(name, `"follows": "fajr"`) == "{name} can't have follows"
}

test "a prayer that's misspelled, isn't in the rules or has a season can't be followed" {
  name = each("ishaa", "eid", "asr", "fajr")
  text = """
    \{"time_zone": "UTC", "gatherings": \{
      "fajr": \{"lasts": 9, "season": "ramadan_days"}, "isha": \{"lasts": 9}, "eid": \{"lasts": 9},
      "funeral": \{"lasts": 9}, "talk": \{"lasts": 9, "follows": "{name}"}}}
    """
  expect Rules.parse(text) fails Problem {
    message: "talk: {name} can't be followed (only isha can)",
  }
}
