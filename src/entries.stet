// What staff have entered on top of the timetable.
import io
import json { Json }
import time { Date }
import ./gatherings { Id }
import ./problems { Problem }

pub data Entries { moves: Map<Id, List<Move>> = Map(), funerals: Map<Date, List<Funeral>> = Map() }

// A change to a gathering's start, and when it was entered.
pub data Move { from: Moment, to: Moment, entered: Moment }

// A canceled funeral stays listed, so that its name and its announcements aren't taken for
// another's.
pub data Funeral { name: Text, start: Moment, is_canceled: Bool = false }

Entries is Json { is_saved = true }

pub fn Entries.load(file: Path) -> Entries {
  saved = io.read(file) catch io.Error { reason: :missing, .. } { return Entries {} }
  json.decode<Entries>(saved) catch e { fail Problem("{e}").in_file(file) }
}

pub fn Entries.save(self, file: Path) { io.save(file, json.encode(self)) }
