// The order of a day's prayers, which is how a time from a 12-hour clock is noticed.

pub const prayers: List<Text> = ["fajr", "jumuah", "dhuhr", "asr", "maghrib", "isha"]

// Written from the rule, apart from the code that applies it.
pub spec fn comes_before(earlier: Str, later: Str) -> Bool {
  match earlier {
    "fajr" => later is "dhuhr" | "jumuah" | "asr" | "maghrib" | "isha"
    "dhuhr" | "jumuah" => later is "asr" | "maghrib" | "isha"
    "asr" => later is "maghrib" | "isha"
    "maghrib" => later == "isha"
    else => false
  }
}

pub fn must_precede(earlier: Str, later: Str) -> Bool {
  claim result == comes_before(earlier, later)

  if earlier == "jumuah" and later == "dhuhr" { return false }  // They may come in either order.
  (some(first), some(second)) = (prayers.find(earlier), prayers.find(later)) else return false
  first < second
}
