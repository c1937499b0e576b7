// Ramadan and Eid, which begin only when staff confirm them. There's no calendar here.
import json { Json }
import time { Date, days_between }
import ./problems { Problem }

// A mosque that began a day late can sight the new moon after only 28 fasts.
const shortest_month = 28
const longest_month = 30

// Two starts of Ramadan that are closer than this can't be in different years.
const same_year_days = 300

// When a rule is in force. A night of Ramadan comes before its day, so its evenings begin on the
// date before the first fast.
pub type Season = all_year | ramadan_days | ramadan_evenings | eid

// `first_day` is the first day of fasting, and `eid` is the first of Shawwal.
pub type Ramadan { pub readonly first_day: Date, pub readonly eid: Date? = none }
  claim if @eid is some(eid) { 28 <= days_between(@first_day, eid) <= 30 }

pub Ramadan is Json

// If nobody confirms Shawwal, Ramadan's rules stop when no month could last longer.
fn Ramadan.length(self) -> Int {
  if @eid is some(eid) { days_between(@first_day, eid) } else { longest_month }
}

// Whether there's a fast `days_later` than `date`. They run from a confirmed first day until Eid,
// and there are never more than 30.
spec fn is_fast(confirmed: [Ramadan], date: Date, days_later: Int) -> Bool {
  any ramadan in confirmed {
    0 <= days_between(ramadan.first_day, date) + days_later < 30
      and (if ramadan.eid is some(eid) { days_between(date, eid) > days_later } else { true })
  }
}

// Written from the rule, apart from the code that applies it.
pub spec fn is_in_season(season: Season, date: Date, confirmed: [Ramadan]) -> Bool {
  match season {
    :all_year => true
    :ramadan_days => is_fast(confirmed, date, 0)
    :ramadan_evenings => is_fast(confirmed, date, 1)
    :eid => any ramadan in confirmed { ramadan.eid == date }
  }
}

pub fn Season.has(self, date: Date, confirmed: [Ramadan]) -> Bool {
  claim result == is_in_season(self, date, confirmed)

  match self {
    :all_year => true
    :ramadan_days => confirmed.any(each => 0 <= days_between(each.first_day, date) < each.length())
    :ramadan_evenings =>
      confirmed.any(each => 0 <= days_between(each.first_day, date) + 1 < each.length())
    :eid => confirmed.any(each => each.eid == date)
  }
}

// Another date in the same year corrects the first, and Shawwal then has to be confirmed again.
pub fn confirm_ramadan(edit confirmed: List<Ramadan>, first_day: Date) {
  // Ramadan begins on that day, and on no other in the same year.
  claim is_in_season(:ramadan_days, first_day, confirmed)
  claim any ramadan in confirmed { ramadan.first_day == first_day }
  claim confirmed == old confirmed or every ramadan in confirmed {
    ramadan.first_day == first_day or days_between(ramadan.first_day, first_day).abs() >= 300
  }

  // No other date is made up, and other years are left alone.
  claim every ramadan in confirmed {
    (old confirmed).has(ramadan) or (ramadan.first_day == first_day and ramadan.eid is none)
  }

  claim every ramadan in old confirmed {
    if days_between(ramadan.first_day, first_day).abs() >= 300 { confirmed.has(ramadan) }
  }

  if confirmed.any(each => each.first_day == first_day) { return }
  confirmed.retain(each => days_between(each.first_day, first_day).abs() >= same_year_days)
  confirmed.push(Ramadan { first_day })
}

pub fn confirm_shawwal(edit confirmed: List<Ramadan>, eid: Date) {
  claim succeeds
    == any ramadan in old confirmed { 28 <= days_between(ramadan.first_day, eid) <= 30 }
  claim if succeeds { is_in_season(:eid, eid, confirmed) } else { confirmed == old confirmed }

  // No start changes, and nor does the Eid of another year.
  claim confirmed.size == (old confirmed).size
  claim every i, was in old confirmed {
    confirmed[i] == was or (confirmed[i].first_day == was.first_day and confirmed[i].eid == eid)
  }

  edit ramadan = confirmed.first_where(
    each => shortest_month <= days_between(each.first_day, eid) <= longest_month
  )
    else fail Problem(
      "no confirmed Ramadan begins {shortest_month} to {longest_month} days before {eid}"
    )
  ramadan.eid = eid
}
