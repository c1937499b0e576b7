// The plan, as the caretaker reads it.
import time { Date }
import zone
import ./announcements { Cue, Occasion }
import ./equipment
import ./following
import ./gatherings { Gathering }
import ./months { Season }
import ./mosque { Mosque }
import ./periods { Period }

data Line { at: Moment, text: Text }

// What the daemon has done by `now`. `running` names the equipment that's on.
pub data Progress { now: Moment, made: read Set<Occasion>, running: List<Text> }

pub fn next_24_hours(mosque: Mosque, progress: Progress) -> Text {
  describe(mosque, Period { from: progress.now, to: progress.now + 24h }, progress)
}

pub fn whole_day(mosque: Mosque, date: Date, made: Set<Occasion>) -> Text {
  span = mosque.whole_day(date)

  // Planning from well before midnight keeps last night's announcements from looking overdue.
  describe(mosque, span, Progress { now: span.from - 48h, made, running: [] })
}

fn describe(mosque: Mosque, span: Period, progress: Progress) -> Text {
  all = gatherings.around(mosque, span)
  var lines = equipment_lines(mosque, all, span, progress)
  for gathering in all {
    if gathering.protected().overlaps(span) { lines.push(gathering_line(mosque, gathering, span)) }
  }

  for cue in announcements.cues(mosque.rules.announcements, all) {
    if cue.window.overlaps(span) { lines.push(announcement_line(mosque, cue, all, progress)) }
  }

  lay_out(mosque, span, lines.filter(line => span.has(line.at)).sorted_by(line => line.at))
}

fn equipment_lines(
  mosque: Mosque,
  all: [Gathering],
  span: Period,
  progress: Progress,
) -> List<Line> {
  var lines = List<Line>()
  for name, rule in mosque.rules.equipment {
    is_on = progress.running.has(name)
    for run in equipment.runs(rule, all, progress.now, is_on) {
      if run.has(span.from) and (is_on or run.from < span.from) {
        lines.push(Line { at: span.from, text: "{name} still on" })
      } else {
        lines.push(Line { at: run.from, text: "{name} on" })
      }

      lines.push(Line { at: run.to, text: "{name} off" })
    }
  }

  lines
}

fn gathering_line(mosque: Mosque, gathering: Gathering, span: Period) -> Line {
  var text = gathering.id.name.upper_ascii()
  if gathering.start < span.from { text.add(" began at {mosque.clock(gathering.start)}") }
  is_delayed = mosque.entries.given_time(gathering.id) is not none
  if following.decided_by(mosque, gathering.id) is some(prayer) {
    text.add(", after {prayer}")
  } else if is_delayed and gathering.moves.first() is some(move) and move.from != gathering.start {
    text.add(", moved from {mosque.clock(move.from)}")
  }

  protected = gathering.protected()
  text.add(", protected {mosque.clock(protected.from)} to {mosque.clock(protected.to)}")
  Line { at: max(gathering.start, span.from), text }
}

fn announcement_line(mosque: Mosque, cue: Cue, all: [Gathering], progress: Progress) -> Line {
  due = cue.window.from
  if progress.made.has(cue.occasion) {
    return Line { at: due, text: "({cue.occasion} was already made)" }
  }

  at = cue.next_chance(all, progress.now)
    else return Line { at: due, text: "({cue.occasion} is skipped, since a prayer is protected)" }

  note = if at - due >= 1m { ", held from {mosque.clock(due)}" } else { "" }
  Line { at, text: "announce {cue.occasion}{note}" }
}

fn lay_out(mosque: Mosque, span: Period, lines: [Line]) -> Text {
  var text = ""
  for date in mosque.date_at(span.from).through(mosque.date_at(span.to - 1ms)) {
    text.add("{zone.format("%A %-d %B %Y", date.start_of_day())}{season_note(mosque, date)}\n")
    if not mosque.timetable.days.has(date) {
      text.add("  The timetable has no row for this date.\n")
    }

    for line in lines {
      if mosque.date_at(line.at) == date { text.add("  {mosque.clock(line.at)}  {line.text}\n") }
    }
  }

  text
}

fn season_note(mosque: Mosque, date: Date) -> Text {
  confirmed = mosque.entries.ramadans
  if Season.eid.has(date, confirmed) { return ", Eid" }
  if Season.ramadan_days.has(date, confirmed) { return ", in Ramadan" }
  if Season.ramadan_evenings.has(date, confirmed) { ", the eve of Ramadan" } else { "" }
}
