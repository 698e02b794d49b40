// Finds a tab's bills and entries, and puts them together as a Ledger. access.stet says who may see
// them, and opens each row.
import calls
import ./access { Viewer }
import ./entry { Entry }
import ./ledger { Ledger, TabBill }
import ./state { Lunches, State }

// The person and the coordinator of each tab that has a bill or an entry.
pub fn tab_ids(db: State, viewer: Viewer) -> Set<(Text, Text)> {
  var ids = Set<(Text, Text)>()
  for (lunch_id, person_id) in access.bill_keys(db, viewer) {
    collector_id = db.lunches.read(lunch_id, it => it.collector_id()) else panic("lunches stay")
    if person_id != collector_id { ids.add((person_id, collector_id)) }
  }

  for (person_id, collector_id, _) in access.entry_keys(db, viewer) {
    ids.add((person_id, collector_id))
  }

  ids
}

// Returns none if the viewer may not see it. Nobody has one with themselves.
pub fn ledger(db: State, viewer: Viewer, person_id: Str, collector_id: Str) -> Ledger? {
  claim (result is not none)
    == (person_id != collector_id and (viewer.is_coordinator or person_id == viewer.id))

  claim if db.is_valid() and result is some(found) {
    are_bills_of(db, person_id, collector_id, found.bills)
  }

  claim if result is some(found) { are_entries_of(db, person_id, collector_id, found.entries) }

  if person_id == collector_id or not access.may_see_tabs_of(viewer, person_id) { return none }

  Ledger {
    bills: bills_on_tab(db, viewer, person_id, collector_id),
    entries: entries(db, viewer, person_id, collector_id),
  }
}

// The same for a tab that a request names. To a coordinator, any two accounts have an empty one.
pub fn tab(db: State, viewer: Viewer, person_id: Str, collector_id: Str) -> Ledger {
  claim if succeeds { ledger(db, viewer, person_id, collector_id) == result }
  claim succeeds
    == (ledger(db, viewer, person_id, collector_id) is some(saved)
      and (saved.bills.size + saved.entries.size > 0
        or (viewer.is_coordinator
          and db.names.row(person_id) is not none
          and db.names.row(collector_id) is not none)))

  may_be_new =
    access.may_see_empty_tabs(viewer) and db.names.has(person_id) and db.names.has(collector_id)
  if ledger(db, viewer, person_id, collector_id) is some(found)
      and (may_be_new or not found.is_empty()) {
    return found
  }

  fail calls.not_found("There's no such tab.")
}

// Each of their bills to this coordinator is there, oldest first, and no other bill is.
spec fn are_bills_of(db: State, person_id: Text, collector_id: Text, bills: [TabBill]) -> Bool {
  (every billed in bills {
    db.lunches.row(billed.lunch_id)?.collector_id() == collector_id
      and access.saved_bill(db, (billed.lunch_id, person_id))?.due == billed.due
  })
    and (every lunch_id: Text {
      if db.lunches.row(lunch_id)?.collector_id() == collector_id
          and db.bills.row((lunch_id, person_id)) is not none {
        any billed in bills { billed.lunch_id == lunch_id }
      }
    })
    and every later in 0..bills.size {
      every earlier in 0..later {
        is_no_later(db.lunches, bills[earlier].lunch_id, bills[later].lunch_id)
      }
    }
}

spec fn is_no_later(lunches: Lunches, lunch_id: Text, other_id: Text) -> Bool {
  lunches.row(lunch_id) is some(one)
    and lunches.row(other_id) is some(other)
    and one.menu.day() <= other.menu.day()
}

spec fn are_entries_of(db: State, person_id: Text, collector_id: Text, found: [Entry]) -> Bool {
  found.size == db.entries.count_in(:under((person_id, collector_id)))
    and every number, listed in found {
      access.saved_entry(db, (person_id, collector_id, number)) == listed
    }
}

// Their ids, oldest first.
fn lunches_owed_to(lunches: Lunches, collector_id: Str) -> List<Text> {
  claim every id in result { lunches.row(id)?.collector_id() == collector_id }
  claim every id: Text {
    if lunches.row(id)?.collector_id() == collector_id { result.has(id) }
  }

  claim every later in 0..result.size {
    every earlier in 0..later { is_no_later(lunches, result[earlier], result[later]) }
  }

  lunches.all_by(it => it.collector_and_day).under(collector_id).keys()
}

fn bills_on_tab(db: State, viewer: Viewer, person_id: Str, collector_id: Str) -> List<TabBill> {
  claim if db.is_valid() and (viewer.is_coordinator or person_id == viewer.id) {
    are_bills_of(db, person_id, collector_id, result)
  }

  // A proof doesn't know that a walk in an index's order finds each row just once.
  tested claim result.all_distinct(billed => billed.lunch_id)

  // The proofs in privacy.stet compare two States' bills lunch by lunch. They can follow that
  // through a `map`, but not through one `filter_map` that also does the reading.
  lunch_ids = lunches_owed_to(db.lunches, collector_id)
  lunch_ids
    .map(lunch_id => access.bill(db, viewer, lunch_id, person_id)
      .map(it => TabBill { lunch_id, due: it.due }))
    .filter_map(found => found)
}

fn entries(db: State, viewer: Viewer, person_id: Str, collector_id: Str) -> List<Entry> {
  claim are_entries_of(db, person_id, collector_id, result)

  entry_rows(db, viewer, person_id, collector_id)
    .map(found => copy (found else panic("they have no gaps, and the viewer may see this tab")))
}

// This is apart from `entries` for `reads_alike`, since a proof can't suppose that a function that
// may panic returns. That proof also fails if the rows are read inside `filled_by`.
fn entry_rows(db: State, viewer: Viewer, person_id: Str, collector_id: Str) -> List<Entry?> {
  numbers = List.filled_by(db.entries.count_under((person_id, collector_id)), number => number)
  numbers.map(number => access.entry(db, viewer, (person_id, collector_id, number)))
}

// Whether the viewer's own tab is read from the same rows in both. It's a step in privacy.stet.
pub spec fn reads_alike(one: State, other: State, viewer: Viewer, collector_id: Text) -> Bool {
  identical(
    bills_on_tab(one, viewer, viewer.id, collector_id),
    bills_on_tab(other, viewer, viewer.id, collector_id),
  )
    and identical(
      entry_rows(one, viewer, viewer.id, collector_id),
      entry_rows(other, viewer, viewer.id, collector_id),
    )
}
