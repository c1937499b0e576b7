// What should happen in one evening under the example's rules. It's written from the notes and the
// example's numbers, and calls none of the daemon's code. A time is in minutes after midnight UTC.

pub table Kind | lasts: Int | quiet_after: Int {
  maghrib      | 10         | 3
  isha         | 15         | 3
  taraweeh     | 75         | 0
  funeral      | 10         | 5
}

pub table Relay | number: Int | join_within: Int {
  lights        | 1           | 45
  ventilation   | 2           | 20
}

pub table Message | called: Str      | words: Str {
  phones          | "silence-phones" | "Please silence your phones."
  leave           | "leave-quietly"  | "Please leave quietly."
  iftar           | "iftar"          | "Iftar is served in the hall."
  rows            | "funeral-call"   | "Please form rows for the funeral prayer."
}

// When staff last said that Ramadan begins or ends.
pub type Month = not_yet | begins_tomorrow | began_four_weeks_ago | ends_tomorrow

pub data Prayer {
  kind: Kind,
  name: Text,
  // How many days after the evening's own date it's listed.
  day: Int = 0,
  // Its time in the timetable or the funeral's entry, or none if it was removed or canceled.
  listed: Int?,
  delayed_to: Int? = none,
  // The prayer that it follows, and the earliest start that this allows it.
  after: Kind? = none,
  waits_until: Int? = none,
  // Each time that it had before, and the minute in which that was changed.
  earlier: List<(Int, Int)> = [],
  keeps_season: Bool = false,
  announced: Set<Text> = Set(),
}

pub fn Prayer.start(self) -> Int {
  if @kind == :funeral and @delayed_to is none and @waits_until is some(time) { return time }
  own = @delayed_to else @listed else panic("it's held")
  max(own, @waits_until else own)
}

fn Prayer.end(self) -> Int { @start() + @kind.lasts }

fn Prayer.is_protected(self, now: Int) -> Bool { @start() - 2 <= now < @end() + @kind.quiet_after }

fn Prayer.is_in_ramadan(self, month: Month) -> Bool {
  @keeps_season or match @kind {
    :maghrib => month is :began_four_weeks_ago | :ends_tomorrow
    :taraweeh => month is :begins_tomorrow | :began_four_weeks_ago
    :isha | :funeral => false
  }
}

pub fn Prayer.is_held(self, month: Month) -> Bool {
  @listed is not none and (@kind != :taraweeh or @is_in_ramadan(month))
}

// The minutes before its start and after its end for which it needs the relay.
fn Prayer.needs(self, relay: Relay, month: Month) -> List<(Int, Int)> {
  match relay {
    :lights => [(30, 20)]
    :ventilation if @kind == :maghrib and @is_in_ramadan(month) => [(10, 10), (30, 65)]
    :ventilation => [(10, 10)]
  }
}

fn Prayer.is_under_way(self, now: Int, month: Month) -> Bool {
  tails = Relay.all.flat_map(relay => @needs(relay, month)).map(need => need.1)
  @is_protected(now) or tails.any(after => @start() <= now < @end() + after)
}

// It may begin from `due` until just before `limit`.
data Call { words: Text, due: Int, limit: Int, is_routine: Bool = true }

fn Prayer.calls(self, month: Month) -> List<Call> {
  (start, end) = (@start(), @end())
  var calls: List<Call> = [
    Call { words: "Please silence your phones.", due: start - 5, limit: start },
  ]
  match @kind {
    :maghrib => if @is_in_ramadan(month) {
      calls.push(Call { words: "Iftar is served in the hall.", due: end + 3, limit: end + 9 })
    }
    :isha => calls.push(Call { words: "Please leave quietly.", due: end + 5, limit: end + 21 })
    :taraweeh => {}
    :funeral => {
      words = "Please form rows for the funeral prayer."
      calls.push(Call { words, due: start - 1, limit: start, is_routine: false })
    }
  }

  calls
}

pub data Model { now: Int, prayers: List<Prayer>, month: Month = :not_yet }

pub fn Model.held(self) -> List<Prayer> { @prayers.filter(prayer => prayer.is_held(@month)) }

// Those that follow a prayer queue up behind it five minutes apart, with a funeral first.
pub fn Model.follow(edit self) {
  for edit prayer in @prayers { prayer.waits_until = none }
  for followed in @held() {
    var end = followed.end()
    for kind in [Kind.funeral, Kind.taraweeh] {
      for edit prayer in @prayers {
        if prayer.kind != kind or prayer.after != followed.kind or prayer.listed is none {
          continue
        }

        prayer.waits_until = end + 5
        end = prayer.end()
      }
    }
  }
}

fn Model.has_two_funerals_at_once(self) -> Bool {
  starts = @held().filter(prayer => prayer.kind == :funeral).map(prayer => prayer.start())
  Set.of(starts).size < starts.size
}

// Takes up the prayers as a request about the one at `named` leaves them, unless it's refused for
// what it does to the others. Returns the positions of those that it moves, in order of time.
pub fn Model.request(edit self, named: Int, prayers: List<Prayer>) -> List<Int>? {
  var next = Model { ..self, prayers }, moved = List<Int>()
  next.follow()
  if next.has_two_funerals_at_once() { return none }
  for i, was in @prayers {
    if i == named or not was.is_held(@month) { continue }
    start = next.prayers[i].start()
    if start == was.start() { continue }
    if was.start() - 2 <= @now or start < @now { return none }
    next.prayers[i].earlier.push((was.start(), @now))
    moved.push(i)
  }

  self = next
  moved.sorted_by(i => @prayers[i].start())
}

pub fn Model.confirm(edit self, month: Month) {
  for edit prayer in @prayers {
    if prayer.is_held(@month)
        and prayer.start() - 2 <= @now
        and prayer.is_in_ramadan(@month)
        and not prayer.is_in_ramadan(month) {
      prayer.keeps_season = true
    }
  }

  @month = month
}

// `starts` are a new timetable's maghrib, isha and taraweeh. Returns whether it's accepted.
pub fn Model.take_up(edit self, starts: [Int?]) -> Bool {
  if not starts[..2].filter_map(listed => listed).is_sorted() { return false }
  var next = self
  for i, listed in starts { next.prayers[i].listed = listed }
  next.follow()
  if next.has_two_funerals_at_once() { return false }
  for i, was in @prayers {
    keeps_its_time = was.listed is none
      or (next.prayers[i].listed is not none and next.prayers[i].start() == was.start())
    if was.is_held(@month) and was.is_under_way(@now, @month) and not keeps_its_time {
      return false
    }
  }

  self = next
  true
}

fn Model.needed(self, relay: Relay) -> List<(Int, Int)> {
  var periods = List<(Int, Int)>()
  for prayer in @held() {
    for (before, after) in prayer.needs(relay, @month) {
      var from = prayer.start() - before
      for (was, changed) in prayer.earlier {
        if was - before <= changed < was + prayer.kind.lasts + after {
          from = min(from, was - before)
        }
      }

      periods.push((from, prayer.end() + after))
    }
  }

  periods
}

pub fn Model.should_be_on(self, relay: Relay, was_on: Bool) -> Bool {
  periods = @needed(relay)
  if periods.any(((from, to)) => from <= @now < to) { return true }

  // It's in a gap, which counts from now if it's still on.
  next = periods.map(period => period.0).filter(from => from > @now).min() else return false
  ended = if was_on {
    some(@now)
  } else {
    periods.map(period => period.1).filter(to => to <= @now).max()
  }

  ended is some(since) and next - since <= relay.join_within
}

// Staff may ask for any, in any season. Only the call to form rows isn't routine.
pub fn Model.may_play(self, message: Message) -> Bool {
  message == :rows or not @held().any(prayer => prayer.is_protected(@now))
}

// Notes the announcements that should begin now, and returns them with their gatherings' names.
pub fn Model.announce(edit self) -> List<Text> {
  is_quiet = @held().any(prayer => prayer.is_protected(@now))
  var begun = List<Text>()
  for edit prayer in @prayers {
    if not prayer.is_held(@month) { continue }
    for call in prayer.calls(@month) {
      if prayer.announced.has(call.words) or (call.is_routine and is_quiet) { continue }
      if call.due <= @now < call.limit {
        prayer.announced.add(call.words)
        begun.push("{prayer.name}: {call.words}")
      }
    }
  }

  begun
}
