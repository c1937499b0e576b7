// The order of a day's prayers, which is how a time from a 12-hour clock is noticed.

// Written from the rule, apart from the code that applies it.
pub spec fn comes_before(earlier: Str, later: Str) -> Bool {
  match earlier {
    "fajr" => later is "dhuhr" | "jumuah" | "asr" | "maghrib" | "isha"
    "dhuhr" | "jumuah" => later is "asr" | "maghrib" | "isha"
    "asr" => later is "maghrib" | "isha"
    "maghrib" => later == "isha"
    else => false
  }
}
