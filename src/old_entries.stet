// Reads the entries of earlier versions, which saved moments and no readings.
import json { Json }
import time { Date }
import zone { Zone }
import ./entries { Entries, Funeral, Move }
import ./gatherings { Id }
import ./months { Ramadan, Season }

// The layouts that entries.json has had, oldest first, and the fields that no earlier one has. The
// first versions saved only delays, and then funerals too. Today's has readings.
pub table Layout | new_fields: List<Text> {
  first          | []
  with_months    | ["ramadans", "kept_seasons", "is_given", "after"]
  with_readings  | ["shown", "is_repeat"]
}

// No version wrote down its layout, so this goes by the newest field that the file has. Any one is
// enough, so damage to another doesn't pass the file off as older. It searches the bytes because a
// damaged file may not parse. Text in a value can't match, since its quotes are escaped.
pub fn layout_of(saved: [u8]) -> Layout {
  Layout.all.last_where(layout => layout.new_fields.any(name => saved.contains("\"{name}\":")))
    else :first
}

data OldEntries {
  moves: Map<Id, List<OldMove>> = Map(),
  funerals: Map<Date, List<OldFuneral>> = Map(),
  ramadans: List<Ramadan> = [],
  kept_seasons: Set<(Id, Season)> = Set(),
}

data OldMove { from: Moment, to: Moment, entered: Moment, is_given: Bool = true }
data OldFuneral { name: Text, start: Moment, is_canceled: Bool = false, after: Text? = none }

OldEntries is Json { is_saved = true }

// Their times count as entered in this zone.
pub fn decode(saved: [u8], layout: Layout, local: Zone) -> Entries {
  found = json.decode_strict<OldEntries>(saved)
  check_nothing_is_missing(saved, layout)
  var moves = Map<Id, List<Move>>(), funerals = Map<Date, List<Funeral>>()
  for id, listed in found.moves {
    moves[id] = listed.map(each => Move(local, each.from, each.to, each.entered, each.is_given))
  }

  for date, listed in found.funerals {
    funerals[date] = listed.map(each => Funeral {
      ..Funeral(local, each.name, each.start, each.after),
      is_canceled: each.is_canceled,
    })
  }

  Entries.checked(moves, funerals, found.ramadans, found.kept_seasons)
}

// The reader gives a missing field its default, which would drop what staff had entered.
fn check_nothing_is_missing(saved: [u8], layout: Layout) {
  whole = json.parse(saved)
  check_has(whole.root(), ["moves"])
  if layout is not :first {
    check_has(whole.root(), ["funerals", "ramadans", "kept_seasons"])
  }

  funerals = whole.root().get("funerals") else return
  for date in funerals.entries() {
    for funeral in date.value.items() { check_has(funeral, ["is_canceled"]) }
  }
}

fn check_has(object: json.Node, names: [Str]) {
  for name in names {
    if not object.at(name).has_value() { fail object.at(name).error("is needed") }
  }
}
