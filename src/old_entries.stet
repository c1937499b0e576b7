// Reads the entries of earlier versions, which saved moments and no clock times.
import json { Json }
import time { Date }
import zone { Zone }
import ./entries { Entries, Funeral, Move }
import ./gatherings { Id }
import ./months { Ramadan, Season }

// The first versions saved only delays, and then funerals too. They wrote none of these fields.
const later_fields: List<Text> = ["ramadans", "kept_seasons", "is_given", "after"]

data OldEntries {
  moves: Map<Id, List<OldMove>> = Map(),
  funerals: Map<Date, List<OldFuneral>> = Map(),
  ramadans: List<Ramadan> = [],
  kept_seasons: Set<(Id, Season)> = Set(),
}

data OldMove { from: Moment, to: Moment, entered: Moment, is_given: Bool = true }
data OldFuneral { name: Text, start: Moment, is_canceled: Bool = false, after: Text? = none }

OldEntries is Json { is_saved = true }

// Their times count as entered in this zone.
pub fn decode(saved: [u8], local: Zone) -> Entries {
  found = json.decode_strict<OldEntries>(saved)
  check_nothing_is_missing(saved)
  var moves = Map<Id, List<Move>>(), funerals = Map<Date, List<Funeral>>()
  for id, listed in found.moves {
    moves[id] = listed.map(each => Move(local, each.from, each.to, each.entered, each.is_given))
  }

  for date, listed in found.funerals {
    funerals[date] = listed.map(each => Funeral {
      ..Funeral(local, each.name, each.start, each.after),
      is_canceled: each.is_canceled,
    })
  }

  Entries.checked(moves, funerals, found.ramadans, found.kept_seasons)
}

// The reader gives a missing field its default, which would drop what staff had entered.
fn check_nothing_is_missing(saved: [u8]) {
  whole = json.parse(saved)
  check_has(whole.root(), ["moves"])
  if later_fields.any(name => saved.contains("\"{name}\":")) {
    check_has(whole.root(), ["funerals", "ramadans", "kept_seasons"])
  }

  funerals = whole.root().get("funerals") else return
  for date in funerals.entries() {
    for funeral in date.value.items() { check_has(funeral, ["is_canceled"]) }
  }
}

fn check_has(object: json.Node, names: [Str]) {
  for name in names {
    if not object.at(name).has_value() { fail object.at(name).error("is needed") }
  }
}
