// What confirming the start of Ramadan or of Shawwal does to staff's entries.
import time { Date }
import ./changes { Change }
import ./entries { Entries }
import ./gatherings { Gathering, has_begun, is_held }
import ./months
import ./mosque { Mosque }
import ./periods { Period }

// Delays and funerals are left alone, and so is every Ramadan that begins far from `date`.
spec fn changes_only_months(before: Entries, after: Entries, date: Date) -> Bool {
  after.keeps(before)
    and identical(after.moves, before.moves)
    and identical(after.funerals, before.funerals)
    and every ramadan in before.ramadans {
      if time.days_between(ramadan.first_day, date).abs() >= 300 { after.ramadans.has(ramadan) }
    }
}

// Each gathering whose protected period has begun is still held at its time, and loses no season,
// for as long as any rule could be about it.
spec fn spares_what_has_begun(before: Mosque, after: Entries, now: Moment) -> Bool {
  every gathering: Gathering {
    if is_held(before, gathering)
        and has_begun(gathering, now)
        and gatherings.is_in_reach(gathering, Period { from: now, to: now }) {
      seasons = after.seasons_of(gathering.id)
      is_held(Mosque { ..before, entries: after }, Gathering { ..gathering, seasons })
        and every season in gathering.seasons { seasons.has(season) }
    }
  }
}

// A season outlives its confirmed dates only for a gathering that had begun in it.
spec fn keeps_no_other_season(before: Mosque, after: Entries, now: Moment) -> Bool {
  every kept in after.kept_seasons {
    before.entries.kept_seasons.has(kept) or any gathering: Gathering {
      is_held(before, gathering)
        and has_begun(gathering, now)
        and gathering.id == kept.0
        and gathering.seasons.has(kept.1)
    }
  }
}

pub fn confirm_ramadan(mosque: Mosque, first_day: Date, now: Moment) -> Change {
  claim spares_what_has_begun(mosque, result.entries, now)
  claim keeps_no_other_season(mosque, result.entries, now)
  claim changes_only_months(mosque.entries, result.entries, first_day)
  claim any ramadan in result.entries.ramadans { ramadan.first_day == first_day }
  claim every ramadan in result.entries.ramadans {
    ramadan.first_day == first_day or mosque.entries.ramadans.has(ramadan)
  }

  var changed = mosque.entries
  months.confirm_ramadan(edit changed.ramadans, first_day)
  keep_what_has_begun(edit changed, mosque, now)
  Change { entries: changed, summary: "the first fast of Ramadan is on {first_day}" }
}

pub fn confirm_shawwal(mosque: Mosque, eid: Date, now: Moment) -> Change {
  claim if succeeds { spares_what_has_begun(mosque, result.entries, now) }
  claim if succeeds { keeps_no_other_season(mosque, result.entries, now) }
  claim if succeeds { changes_only_months(mosque.entries, result.entries, eid) }
  claim if succeeds { months.is_in_season(:eid, eid, result.entries.ramadans) }
  claim if succeeds {
    every ramadan in result.entries.ramadans {
      any was in mosque.entries.ramadans { was.first_day == ramadan.first_day }
    }
  }

  var changed = mosque.entries
  months.confirm_shawwal(edit changed.ramadans, eid)
  keep_what_has_begun(edit changed, mosque, now)
  Change { entries: changed, summary: "Eid is on {eid}" }
}

// News of the moon can come in the middle of taraweeh, which mustn't then lose its lights.
fn keep_what_has_begun(edit changed: Entries, before: Mosque, now: Moment) {
  proved require identical(changed.moves, before.entries.moves)
    and identical(changed.funerals, before.entries.funerals)
    and identical(changed.kept_seasons, before.entries.kept_seasons)
  claim identical(changed.moves, old changed.moves)
    and identical(changed.funerals, old changed.funerals)
    and changed.ramadans == old changed.ramadans
  claim changed.kept_seasons.has_all(old changed.kept_seasons)
  claim spares_what_has_begun(before, changed, now)
  claim keeps_no_other_season(before, changed, now)

  nearby = gatherings.near(before, now)
  for at, gathering in nearby {
    invariant every done in nearby[..at] {
      if has_begun(done, now) {
        every season in done.seasons { changed.gives_season(done.id, season) }
      }
    }

    if not gathering.protection_has_begun(now) { continue }
    for season in gathering.seasons {
      if not season.has(gathering.id.date, changed.ramadans) {
        changed.kept_seasons.add((gathering.id, season))
      }
    }
  }
}
