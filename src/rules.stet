// The caretaker's rules: how long each gathering takes, and what the building does around it.
import json { Json }
import tzdata
import zone { Zone }
import ./months { Season }
import ./prayer_order { prayers }
import ./problems { Problem }

// A rule reaches at most a day from its gathering, which limits the dates that a plan has to read.
pub type Minutes = Int where 0 <= it <= 1440
pub type Length = Int where 1 <= it <= 1440
pub type Seconds = Int where it >= 1

// A program and its arguments. No shell reads them.
pub type CommandLine = List<Text> where it.size > 0, "has to name a program"

// The kind of gathering that staff can add. Each day's are named funeral-1, funeral-2 and so on.
pub const funeral = "funeral"

const default_gap = 5

pub data Rules {
  time_zone: Text,
  gatherings: Map<Text, Timing>,
  equipment: Map<Text, Equipment> = Map(),
  announcements: Map<Text, Announcement> = Map(),
}

// When a kind of gathering is held, and for how long. It's protected while it lasts, and for the
// quiet time on each side.
pub data Timing {
  lasts: Length,
  quiet_before: Minutes = 0,
  quiet_after: Minutes = 0,
  season: Season = :all_year,
  // The prayer that it waits for, and for how long after that has ended.
  follows: Text? = none,
  gap: Minutes? = none,
}

pub data Equipment {
  on: CommandLine,
  off: CommandLine,
  needs: List<Need>,
  join_within: Minutes = 10,
  timeout_seconds: Seconds = 30,
}

// From `before` a gathering's start until `after` its end.
pub data Need {
  kinds: List<Text>? = none,
  before: Minutes = 0,
  after: Minutes = 0,
  season: Season = :all_year,
}

pub data Announcement {
  command: CommandLine,
  when: When,
  kinds: List<Text>? = none,
  season: Season = :all_year,
  is_routine: Bool = true,
  max_wait: Minutes = 5,
  timeout_seconds: Seconds = 300,
}

// Before a gathering's start, or after its end.
pub type When = before(Minutes) | after(Minutes)

Rules is Json
Need is Json { kinds as "for" }

Announcement is Json {
  kinds as "for"
  is_routine as "routine"
}

pub fn Rules.zone(self) -> Zone {
  tzdata.load(@time_zone) else fail Problem("there's no time zone named {@time_zone}")
}

pub fn Rules.funeral_timing(self) -> read Timing {
  @gatherings.get(funeral) else panic("the rules have to describe one")
}

pub fn Timing.gap_length(self) -> Duration { 1m * (@gap else default_gap) }

// A prayer that's followed has no season, so confirming a month can't move its followers.
pub fn Rules.can_be_followed(self, name: Str) -> Bool {
  claim result
    == (name is "fajr" | "dhuhr" | "jumuah" | "asr" | "maghrib" | "isha"
      and @gatherings.get(name) is some(its)
      and its.season is :all_year
      and its.follows is none)

  prayers.has(name)
    and @gatherings.get(name) is some(timing)
    and timing.season is :all_year
    and timing.follows is none
}

pub fn Rules.check_can_be_followed(self, name: Str) {
  if @can_be_followed(name) { return }
  allowed = prayers.filter(prayer => @can_be_followed(prayer))
  names = if allowed.is_empty() { "no prayer" } else { "only {allowed.join(", ")}" }
  fail Problem("{name} can't be followed ({names} can)")
}

// Refuses any name that it doesn't know, since a misspelled rule would silently do nothing.
pub fn Rules.parse(text: [u8]) -> Rules {
  claim if succeeds {
    every _, each in result.gatherings {
      if each.follows is some(prayer) { result.can_be_followed(prayer) }
    }
  }

  rules = json.decode_strict<Rules>(text) catch e { fail Problem("{e}") }
  _ = rules.zone()

  // The day of a funeral is the wrong time to find this out.
  if not rules.gatherings.has(funeral) { fail Problem("the gatherings have to include {funeral}") }
  for name, timing in rules.gatherings {
    if name.starts_with("{funeral}-") {
      fail Problem("{name} is kept for a funeral that staff add")
    }

    rules.check_following(name, timing)
  }

  for name, equipment in rules.equipment {
    for need in equipment.needs { rules.check_kinds(name, need.kinds) }
  }

  for name, announcement in rules.announcements { rules.check_kinds(name, announcement.kinds) }
  rules
}

fn Rules.check_following(self, name: Str, timing: Timing) {
  if timing.follows is some(prayer) {
    if prayers.has(name) or name == funeral { fail Problem("{name} can't have follows") }
    @check_can_be_followed(prayer) catch problem { fail Problem("{name}: {problem.message}") }
  } else if timing.gap is not none and name != funeral {
    fail Problem("{name} has a gap, but follows nothing")
  }
}

fn Rules.check_kinds(self, owner: Str, kinds: List<Text>?) {
  listed = kinds else return
  for kind in listed {
    if not @gatherings.has(kind) {
      fail Problem("{owner} is for {kind}, which isn't a gathering")
    }
  }
}
