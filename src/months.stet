// Ramadan and Eid, which begin only when staff confirm them. There's no calendar here.
import time { Date, days_between }
import ./problems { Problem }

// A mosque that began a day late can sight the new moon after only 28 fasts.
const shortest_month = 28
const longest_month = 30

// Two starts of Ramadan that are closer than this can't be in different years.
const same_year_days = 300

// When a rule is in force. A night of Ramadan comes before its day, so its evenings begin on the
// date before the first fast.
pub type Season = all_year | ramadan_days | ramadan_evenings | eid

// `first_day` is the first day of fasting, and `eid` is the first of Shawwal.
pub data Ramadan { first_day: Date, eid: Date? = none }

// If nobody confirms Shawwal, Ramadan's rules stop when no month could last longer.
fn Ramadan.length(self) -> Int {
  if @eid is some(eid) { days_between(@first_day, eid) } else { longest_month }
}

pub fn Season.has(self, date: Date, confirmed: [Ramadan]) -> Bool {
  // No season begins without a date from staff, or before it.
  claim if result and self is :ramadan_days {
    confirmed.any(each => days_between(each.first_day, date) >= 0)
  }

  claim if result and self is :ramadan_evenings {
    confirmed.any(each => days_between(each.first_day, date) >= -1)
  }

  claim if result and self is :eid { confirmed.any(each => each.eid == date) }

  match self {
    :all_year => true
    :ramadan_days => confirmed.any(each => 0 <= days_between(each.first_day, date) < each.length())
    :ramadan_evenings =>
      confirmed.any(each => 0 <= days_between(each.first_day, date) + 1 < each.length())
    :eid => confirmed.any(each => each.eid == date)
  }
}

// Another date in the same year corrects the first, and Shawwal then has to be confirmed again.
pub fn confirm_ramadan(edit confirmed: List<Ramadan>, first_day: Date) {
  if confirmed.any(each => each.first_day == first_day) { return }
  confirmed.retain(each => days_between(each.first_day, first_day).abs() >= same_year_days)
  confirmed.push(Ramadan { first_day })
}

pub fn confirm_shawwal(edit confirmed: List<Ramadan>, eid: Date) {
  edit ramadan = confirmed.first_where(
    each => shortest_month <= days_between(each.first_day, eid) <= longest_month
  )
    else fail Problem(
      "no confirmed Ramadan begins {shortest_month} to {longest_month} days before {eid}"
    )
  ramadan.eid = eid
}
