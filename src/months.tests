fn day(text: Str) -> Date { Date.parse("2027-{text}") else panic("that's a date") }

fn dates_in(season: Season, confirmed: [Ramadan]) -> List<Date> {
  day("01-01").through(day("12-31")).filter(date => season.has(date, confirmed))
}

test "Ramadan's evenings begin and end a day before its days" {
  var confirmed = List<Ramadan>()
  expect dates_in(each(Season.ramadan_days, Season.ramadan_evenings, Season.eid), confirmed)
    .is_empty()
  confirm_ramadan(edit confirmed, day("02-08"))
  expect dates_in(:ramadan_days, confirmed) == day("02-08").through(day("03-09"))
  expect dates_in(:ramadan_evenings, confirmed) == day("02-07").through(day("03-08"))
  expect dates_in(:eid, confirmed).is_empty()

  confirm_shawwal(edit confirmed, day("03-09"))
  expect dates_in(:ramadan_days, confirmed) == day("02-08").through(day("03-08"))
  expect dates_in(:ramadan_evenings, confirmed) == day("02-07").through(day("03-07"))
  expect dates_in(:eid, confirmed) == [day("03-09")]
}

test "a start can be corrected, and next year's leaves this year's alone" {
  next_year = Ramadan { first_day: Date { year: 2028, month: 1, day: 28 } }
  var confirmed: List<Ramadan> = [next_year, Ramadan { first_day: day("02-08") }]
  confirm_ramadan(edit confirmed, day("02-09"))
  confirm_shawwal(edit confirmed, day("03-10"))
  confirm_ramadan(edit confirmed, day("02-09"))
  expect confirmed == [next_year, Ramadan { first_day: day("02-09"), eid: day("03-10") }]
}

test "Shawwal has to follow a confirmed Ramadan" {
  var confirmed: List<Ramadan> = [Ramadan { first_day: day("02-08") }]
  expect confirm_shawwal(edit confirmed, day(each("03-07", "03-11", "01-09"))) fails Problem { .. }
}

test "a saved Ramadan of an impossible length is refused" {
  saved = `{"first_day":"2027-02-08","eid":"2027-03-10"}`
  expect json.try_decode<Ramadan>(saved) == Ramadan { first_day: day("02-08"), eid: day("03-10") }
  expect json.try_decode<Ramadan>(saved.replace("03-10", each("03-07", "03-11"))) is none
}
