// Works out which date, moment and gathering a request means.
import time { Date }
import ./clock_time { ClockTime }
import ./gatherings { Gathering, Id, is_held }
import ./mosque { Mosque }
import ./periods { Period }
import ./problems { Problem }

pub fn has_passed(start: Moment, now: Moment) -> Bool { start < now.round_down(1m) }

// With no date, a time is today's. But just after midnight, 24:10 still belongs to last evening.
pub fn upcoming(
  mosque: Mosque,
  clock: ClockTime,
  asked_date: Date?,
  now: Moment,
) -> (Date, Moment) {
  wall = mosque.zone.to_local(now)
  is_last_evening = (clock.hour, clock.minute) >= (wall.time.hour + 24, wall.time.minute)
  date = asked_date
    else if is_last_evening {
      wall.date.plus_days(-1) else panic("the clock is past the year 0")
    } else {
      wall.date
    }

  moment = clock.on(date, mosque.zone)
  if has_passed(moment, now) {
    fail Problem("{clock} on {date} has passed (1 pm is 13:00, and midnight is 24:00)")
  }

  (date, moment)
}

// Each date has its own isha and its own funeral-1, and the day ahead can show two of them. Staff
// who give no date may mean the nearer one, so they're asked before the other is changed.
pub fn check_is_nearest(mosque: Mosque, assumed: Id, now: Moment) {
  ahead = Period { from: now, to: now + 24h }
  candidates = gatherings.around(mosque, ahead).filter(each => {
    each.id == assumed or (each.id.name == assumed.name and each.protected().overlaps(ahead))
  })

  nearest = candidates.min_by(each => ((each.start - now).abs(), each.id != assumed)) else return
  if nearest.id != assumed {
    which = "the {assumed.name} at {mosque.clock(nearest.start)}"
    fail Problem("{which} is listed under {nearest.id.date}, so give the date that you mean")
  }
}

pub fn find(mosque: Mosque, date: Date, name: Str) -> Gathering {
  claim if succeeds { is_held(mosque, result) and result.id == Id { date, name } }

  all = gatherings.on_date(mosque, date)
  all.first_where(gathering => gathering.id.name == name) else fail not_held(mosque, date, name)
}

pub fn not_held(mosque: Mosque, date: Date, name: Str) -> Problem {
  all = gatherings.on_date(mosque, date)
  names = if all.is_empty() { "nothing" } else { all.map(each => each.id.name).join(", ") }
  Problem("there's no {name} on {date}, which has {names}")
}
