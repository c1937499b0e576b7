// Plays evenings of arbitrary changes and power cuts against the real daemon. After each change and
// each minute, the commands that it has run have to be just those that the model expects.
import time { Date }
import zone
import server/scenarios { run_command, wait, write_file }
import ./evening_model { Kind, Message, Model, Month, Prayer, Relay }
import ./scenes { commands_run, plan, restart, start_at, watch_until, with_example }

with scenarios

// `ahead` and `ahead_later` are London's minutes ahead of UTC, before and after 01:00 UTC.
table Evening    | date: Str    | times: [Str; 3]             | ahead: Int | ahead_later: Int {
  ordinary       | "2027-03-01" | ["18:00", "18:25", "19:20"] | 0          | 0
  past_midnight  | "2027-06-21" | ["23:35", "24:00", "24:55"] | 60         | 60
  clocks_forward | "2027-03-27" | ["24:30", "24:55", "26:50"] | 0          | 60
  clocks_back    | "2027-10-30" | ["25:30", "25:55", "26:00"] | 60         | 0
}

const clocks_change = 25 * 60
const whole_day = 24 * 60

fn Evening.day(self, days_later: Int) -> Date {
  Date.parse(@date)?.plus_days(days_later) else panic("that's a date")
}

fn Evening.utc(self, minute: Int) -> Text {
  zone.format("%FT%R", @day(0).start_of_day() + 1m * minute)
}

// What the mosque's clocks show, in minutes after the evening's own midnight.
fn Evening.shown(self, minute: Int) -> Int {
  minute + if minute < clocks_change { @ahead } else { @ahead_later }
}

// A time that the clocks show twice means the first.
fn Evening.meant(self, shown: Int) -> Int {
  if shown - @ahead < clocks_change { shown - @ahead } else { shown - @ahead_later }
}

fn Evening.first_listed(self, kind: Kind) -> Int {
  written = @times[Int(kind)]
  (some(hour), some(minute)) =
    (written[..2].to_int(), written[3..].to_int()) else panic("that's a time")
  @meant(hour * 60 + minute)
}

fn Evening.clock(self, minute: Int, day: Int = 0) -> Text {
  shown = @shown(minute) - day * whole_day
  "{(shown / 60).zero_pad(2)}:{(shown % 60).zero_pad(2)}"
}

type Soon = Int where 0 <= it <= 25
type Listed = Kind where it != :funeral

// A delay or a cancel is of the latest funeral. `rewrite` and `mistype` change the timetable's file
// without asking for a reload.
type Action =
  | delay(Kind, Soon)
  | funeral(Soon)
  | funeral_on_next_date(Soon)
  | funeral_after(Listed)
  | cancel
  | reload(Listed, later_by: Soon?)
  | rewrite(Listed, later_by: Soon?)
  | mistype
  | confirm(Month)
  | announce(Message)
  | power_cut

// Each action is followed by that many minutes.
type Steps = List<(Action, Soon)> where it.size <= 8

data Play {
  evening: Evening,
  model: Model,
  // The times in the timetable's file, or none if it's mistyped.
  file: List<Int?>? = none,
  is_on_previous_timetable: Bool = false,
  relays_on: Set<Relay> = Set(),
  // What staff have had played since the last check.
  by_hand: Message? = none,
  // How many commands have been checked.
  seen: Int = 0,
}

// Returns whether it was accepted.
fn ask(line: Str, should_be_accepted: Bool = true) -> Bool {
  expect run_command(line).exit_code == if should_be_accepted { 0 } else { 1 }
  should_be_accepted
}

// If the request is allowed in itself, it leaves the `prayers` like this. Its reply has to list the
// others that it moves.
fn Play.request(edit self, line: Str, is_allowed: Bool, named: Int, prayers: List<Prayer>) {
  moved = if is_allowed { @model.request(named, prayers) } else { none }
  answer = run_command(line)
  expect (line, answer.exit_code) == (line, if moved is none { 1 } else { 0 })
  expected = (moved else return).map(i => {
    prayer = @model.prayers[i]
    clock = @evening.clock(prayer.start(), prayer.day)
    "{prayer.name} on {@evening.day(prayer.day)} is now at {clock}"
  })

  expect answer.stdout.cut_text("\n\n").0.lines()[1..].join("\n") == expected.join("\n")
}

fn Play.delay(edit self, kind: Kind, soon: Int) {
  (evening, now, month) = (@evening, @model.now, @model.month)
  held = @model.held()
  funerals = held.filter(each => each.kind == :funeral)
  var prayers = copy @model.prayers
  named = prayers.find_last_where(each => each.kind == kind) else return
  edit prayer = prayers[named]
  earliest = if kind == :funeral { now } else { max(now, prayer.listed else now) }
  wanted = max(earliest + soon, evening.meant(prayer.day * whole_day))
  start = evening.meant(evening.shown(wanted))
  line = "delay {prayer.name} {evening.clock(wanted, prayer.day)} --date {evening.day(prayer.day)}"
  is_taken = kind == :funeral and funerals.any(each => each != prayer and each.start() == start)
  is_in_order = held.all(other => match (kind, other.kind) {
    (:maghrib, :isha) => start <= other.start()
    (:isha, :maghrib) => start >= other.start()
    else => true
  })

  is_too_early = start < earliest or start < (prayer.waits_until else start)
  is_allowed = prayer.is_held(month) and is_in_order and not is_too_early and not is_taken
  if is_allowed and prayer.delayed_to != start { prayer.earlier.push((prayer.start(), now)) }
  prayer.delayed_to = start
  @request(line, is_allowed, named, prayers)
}

fn Play.add_funeral(edit self, soon: Int, prefers_next_date: Bool) {
  wanted = @model.now + soon
  day = if prefers_next_date { @evening.shown(wanted) / whole_day } else { 0 }
  start = @evening.meant(@evening.shown(wanted))
  line = "funeral {@evening.clock(wanted, day)} --date {@evening.day(day)}"
  if not ask(line, start >= @model.now) { return }
  if @model.held().any(each => each.kind == :funeral and each.start() == start) { return }
  number = @model.prayers.count(each => each.kind == :funeral and each.day == day) + 1
  @model.prayers.push(Prayer { kind: :funeral, name: "funeral-{number}", day, listed: start })
}

fn Play.add_funeral_after(edit self, kind: Kind) {
  line = "funeral --after {kind.name} --date {@evening.date}"
  held = @model.held()
  followed = held.first_where(each => each.kind == kind and kind != :taraweeh) else {
    _ = ask(line, false)
    return
  }

  if held.first_where(each => each.kind == :funeral and each.after == kind) is some(same) {
    _ = ask(line, same.start() >= @model.now)
    return
  }

  start = followed.start() + kind.lasts + 5
  number = @model.prayers.count(each => each.kind == :funeral and each.day == 0) + 1
  added = Prayer { kind: :funeral, name: "funeral-{number}", listed: start, after: kind }
  @request(line, start >= @model.now, @model.prayers.size, @model.prayers + [added])
}

fn Play.cancel(edit self) {
  var prayers = copy @model.prayers
  named = prayers.find_last_where(each => each.kind == :funeral) else return
  prayers[named].listed = none
  line = "cancel {prayers[named].name} --date {@evening.day(prayers[named].day)}"
  @request(line, true, named, prayers)
}

fn Play.write_timetable(edit self, starts: List<Int?>) {
  cells = starts.map(listed => listed.map(start => @evening.clock(start)) else "")
  write_file("times.csv", "date,maghrib,isha,taraweeh\n{@evening.date},{cells.join(",")}\n")
  @file = starts
}

// With no `later_by`, the new timetable leaves the prayer out.
fn Play.rewrite(edit self, kind: Kind, later_by: Soon?) {
  var starts = @model.prayers[..3].map(prayer => prayer.listed)
  starts[Int(kind)] =
    later_by.map(by => @evening.meant(@evening.shown(@evening.first_listed(kind) + by)))
  @write_timetable(starts)
}

// A reload, a start and each later try go by this one rule. Returns whether the file is accepted.
fn Play.take_up_file(edit self) -> Bool {
  starts = @file else return false
  @model.take_up(starts)
}

fn Play.reload(edit self) {
  if ask("reload", @take_up_file()) { @is_on_previous_timetable = false }
}

fn Play.confirm(edit self, month: Month) {
  is_near_the_end = @model.month is :began_four_weeks_ago | :ends_tomorrow
  is_changed = match month {
    :not_yet => ask("ramadan {@evening.day(2)}")
    :begins_tomorrow => ask("ramadan {@evening.day(1)}")
    :began_four_weeks_ago => ask("ramadan {@evening.day(-28)}") and not is_near_the_end
    :ends_tomorrow => ask("shawwal {@evening.day(1)}", is_near_the_end)
  }

  if is_changed { @model.confirm(month) }
}

fn Play.act(edit self, action: Action) {
  match action {
    :delay(kind, soon) => @delay(kind, soon)
    :funeral(soon) => @add_funeral(soon, false)
    :funeral_on_next_date(soon) => @add_funeral(soon, true)
    :funeral_after(kind) => @add_funeral_after(kind)
    :cancel => @cancel()
    :reload(kind, later_by) => {
      @rewrite(kind, later_by)
      @reload()
    }
    :rewrite(kind, later_by) => @rewrite(kind, later_by)
    :mistype => {
      write_file("times.csv", "date,isha\n{@evening.date},7.30\n")
      @file = none
    }
    :confirm(month) => @confirm(month)
    :announce(message) => if ask("announce {message.called}", @model.may_play(message)) {
      @by_hand = message
    }
    :power_cut => {
      restart(:power_cut, and_then: 0s)
      @is_on_previous_timetable = not @take_up_file()
    }
  }

  wait(500ms)
  @check(has_just_started: action is :power_cut)
  @check_warning()
}

fn Play.check_warning(self) {
  expect plan().starts_with("Warning: running on the previous timetable: ")
    == @is_on_previous_timetable
}

// Checks every command that has been run since the last check.
fn Play.check(edit self, has_just_started: Bool) {
  var expected = @model.announce()
  if @by_hand.take() is some(message) { expected.push(": {message.words}") }
  for relay in Relay.all {
    was_on = @relays_on.has(relay)
    is_on = @model.should_be_on(relay, was_on or has_just_started)
    if is_on != was_on or has_just_started {
      expected.push("relay {relay.number} {if is_on { "on" } else { "off" }}")
    }

    if is_on { @relays_on.add(relay) } else { @relays_on.swap_remove(relay) }
  }

  all = commands_run()
  var run = List<Text>()
  for i in @seen..all.size {
    gathering = Exec.start_settings[i].env.first()
    run.push(if gathering is some(named) { "{named.value}: {all[i]}" } else { all[i] })
  }

  at = @evening.utc(@model.now)
  expect (at, run.sorted()) == (at, expected.sorted())
  @seen = all.size
}

fn Play.pass_minute(edit self) {
  @model.now += 1
  _ = watch_until(@evening.utc(@model.now))
  if @is_on_previous_timetable {
    @is_on_previous_timetable = not @take_up_file()
    @check_warning()
  }

  @check(has_just_started: false)
}

// It begins four minutes before maghrib, and goes on until everything is off.
fn play(evening: Evening, steps: [(Action, Soon)]) {
  with_example(() => {
    prayers = Kind.all[..3].map(kind => Prayer {
      kind,
      name: kind.name,
      listed: evening.first_listed(kind),
      after: if kind == :taraweeh { :isha } else { none },
    })

    var played = Play { evening, model: Model { now: evening.first_listed(:maghrib) - 4, prayers } }
    played.model.follow()
    played.write_timetable(prayers.map(prayer => prayer.listed))
    start_at(evening.utc(played.model.now))
    played.check(has_just_started: true)
    for (action, minutes) in steps {
      played.act(action)
      for _ in 0..minutes { played.pass_minute() }
    }

    while not played.relays_on.is_empty()
        or played.model.held().any(each => each.start() > played.model.now) {
      played.pass_minute()
    }
  })
}

test "no prayer is interrupted or left in the dark, and nothing is said twice" (
  evening: Evening,
  steps: Steps,
) {
  set_time_limit(120s)
  play(evening, steps)
}

test "any evening matches the model when a funeral and taraweeh are already waiting for isha" (
  evening: Evening,
  steps: Steps,
) {
  set_time_limit(120s)
  opening: List<(Action, Soon)> = [
    (:confirm(:begins_tomorrow), 0),
    (:funeral_after(:isha), 25),
    (:delay(:isha, 25), 0),
  ]
  play(evening, opening + steps)
}

test "any evening matches the model when the daemon has started on the previous timetable" (
  evening: Evening,
  maghrib_later_by: Soon?,
  steps: Steps,
) {
  set_time_limit(120s)
  opening: List<(Action, Soon)> = [
    (:mistype, 0),
    (:power_cut, 2),
    (:rewrite(:maghrib, maghrib_later_by), 0),
  ]
  play(evening, opening + steps)
}

test "an evening on which the news of the moon keeps changing" {
  set_time_limit(120s)
  play(each(Evening.all), [
    (:confirm(:ends_tomorrow), 0),
    (:confirm(:began_four_weeks_ago), 3),
    (:reload(:maghrib, 5), 0),
    (:confirm(:begins_tomorrow), 25),
    (:power_cut, 25),
    (:confirm(:began_four_weeks_ago), 25),
    (:reload(:taraweeh, 0), 4),
    (:confirm(:ends_tomorrow), 0),
    (:power_cut, 0),
  ])
}

test "an evening of funerals, delays and new timetables" {
  set_time_limit(120s)
  play(each(Evening.all), [
    (:reload(:isha, 25), 20),
    (:funeral(20), 10),
    (:funeral_on_next_date(10), 6),
    (:delay(:funeral, 15), 0),
    (:power_cut, 5),
    (:cancel, 10),
    (:delay(:isha, 25), 0),
    (:reload(:isha, none), 25),
    (:funeral_on_next_date(25), 0),
  ])
}

test "an evening on which one funeral is moved to the time of another" {
  set_time_limit(120s)
  play(each(Evening.all), [
    (:funeral(20), 0),
    (:funeral_on_next_date(25), 16),
    (:delay(:funeral, 4), 0),
  ])
}

test "an evening of power cuts while the timetable is being edited" {
  set_time_limit(120s)
  play(each(Evening.all), [
    (:rewrite(:isha, 10), 3),
    (:power_cut, 0),
    (:reload(:maghrib, none), 1),
    (:power_cut, 5),
    (:mistype, 0),
    (:power_cut, 25),
    (:rewrite(:maghrib, none), 0),
    (:power_cut, 0),
  ])
}

test "an evening on which maghrib is delayed as far as isha" {
  set_time_limit(120s)
  play(each(Evening.all), [
    (:delay(:maghrib, 25), 5),
    (:delay(:maghrib, 25), 0),
    (:delay(:isha, 4), 0),
    (:delay(:maghrib, 25), 0),
    (:delay(:isha, 0), 0),
  ])
}

test "an evening on which isha is delayed until taraweeh has to follow it" {
  set_time_limit(120s)
  play(each(Evening.all), [
    (:confirm(:begins_tomorrow), 25),
    (:cancel, 25),
    (:delay(:isha, 25), 5),
    (:power_cut, 0),
    (:delay(:taraweeh, 0), 0),
    (:delay(:isha, 10), 22),
    (:delay(:isha, 15), 25),
    (:delay(:taraweeh, 25), 0),
    (:delay(:isha, 0), 24),
    (:delay(:isha, 5), 0),
  ])
}

test "an evening of funerals after maghrib and isha" {
  set_time_limit(120s)
  play(each(Evening.all), [
    (:confirm(:begins_tomorrow), 0),
    (:funeral(24), 0),
    (:funeral_after(:maghrib), 0),
    (:delay(:maghrib, 5), 0),
    (:delay(:maghrib, 6), 0),
    (:funeral_after(:isha), 25),
    (:funeral_after(:maghrib), 0),
    (:delay(:isha, 25), 5),
    (:power_cut, 0),
    (:reload(:isha, none), 0),
    (:reload(:isha, 10), 25),
    (:delay(:funeral, 25), 20),
    (:cancel, 0),
  ])
}

test "an evening of announcements by hand, while the protected periods move" {
  set_time_limit(120s)
  play(each(Evening.all), [
    (:announce(:phones), 2),
    (:announce(:leave), 0),
    (:announce(:rows), 0),
    (:delay(:maghrib, 5), 0),
    (:announce(:leave), 0),
    (:power_cut, 0),
    (:funeral(1), 0),
    (:announce(:iftar), 0),
    (:cancel, 0),
    (:announce(:iftar), 19),
    (:announce(:phones), 1),
    (:announce(:phones), 0),
  ])
}
