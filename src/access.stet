// Who may see and do what. Queries and mutations get their rows from these functions, and don't
// test the user themselves.
import calls
import server/backend { Staff, User }
import server/private_rows { Private }
import ./bill { Bill }
import ./entry { Entry, Link }
import ./ledger { Ledger, TabBill }
import ./lunch { Lunch }
import ./menu { DishId }
import ./picks { Picks }
import ./roles { Role }
import ./state { Lunches, State }

// A caller who has been let in. Only this module can make one, so an export can't skip the check,
// or ask as someone else.
pub check Viewer { pub readonly id: Text, pub readonly is_coordinator: Bool }

pub fn viewer(user: User) -> Viewer {
  claim succeeds == (user.role >= Role.coworker.rank())
  claim if succeeds {
    result.id == user.id and result.is_coordinator == (user.role >= Role.coordinator.rank())
  }

  if user.role < Role.coworker.rank() {
    fail calls.forbidden("A lunch coordinator has to let you in first.").with_code("waiting")
  }

  Viewer { id: user.id, is_coordinator: user.role >= Role.coordinator.rank() }
}

// An order that was placed by a lesser viewer would leave out everyone else's lunch.
pub fn coordinator(staff: Staff) -> Viewer {
  claim succeeds == (staff.role >= Role.coordinator.rank())
  claim if succeeds { result.is_coordinator }

  roles.check_at_least(staff.role, :coordinator)
  viewer(User.of_staff(staff))
}

// What's in a private row. Only a claim can call this.
pub spec fn inside<T: Copy + Owned>(stored: Private<T>) -> T? {
  stored.read(private_rows.read_as(stored.owner))
}

// Returns what's in a private row, or none if the viewer may not see it.
pub fn open<T: Copy + Owned>(viewer: Viewer, stored: Private<T>) -> T? {
  claim (result is not none) == (viewer.is_coordinator or stored.owner == viewer.id)
  claim result is none or identical(result, inside(stored))

  stored.read(private_rows.read_as(if viewer.is_coordinator { stored.owner } else { viewer.id }))
}

// ## Lunches
// Everyone who has been let in may see every lunch.

pub fn lunch(db: State, _viewer: Viewer, id: Str) -> Lunch {
  db.lunches.get(id) else fail calls.not_found("There's no such lunch.")
}

// The lunches that are dated after `since`, soonest first, with their ids.
pub fn lunches_since(db: State, _viewer: Viewer, since: Moment) -> List<(Text, Lunch)> {
  db.lunches.all_by(it => it.day).after(since).to_list()
}

pub fn lunch_count(db: State, _viewer: Viewer) -> Size { db.lunches.size() }

// The latest date comes first.
pub fn latest_lunches(db: State, _viewer: Viewer, count: Int) -> List<(Text, Lunch)> {
  db.lunches.all_by(it => it.day).reversed().limit(count).to_list()
}

// The last to be posted comes first, whatever its date.
pub fn last_posted(db: State, _viewer: Viewer, count: Int) -> List<Lunch> {
  db.lunches.all().reversed().limit(count).values()
}

pub fn own_last_posted(db: State, viewer: Viewer) -> Lunch? {
  db.lunches.all_with_key(it => it.poster, viewer.id).reversed().limit(1).values().first()
}

// ## Picks

pub spec fn saved_picks(db: State, key: (Text, Text)) -> Picks? { inside(try db.picks.row(key)) }

pub spec fn has_been_picked(db: State, lunch_id: Str, dish_id: DishId) -> Bool {
  any (key, stored) in db.picks.entries() {
    key.0 == lunch_id
      and inside(stored) is some(saved)
      and saved.choices.any(it => it.dish_id == dish_id)
  }
}

pub fn own_picks(db: State, viewer: Viewer, lunch_id: Str) -> Picks? {
  open(viewer, try db.picks.get((lunch_id, viewer.id)))
}

pub data Occupant { person_id: Text, picks: Picks }

// A place in line. Everyone's lunch depends on the dishes that were picked ahead of them, but who
// is in the place, and their notes, are none unless the viewer may see them.
pub data Place { ticket: Int, dish_ids: List<DishId>, occupant: Occupant? }

// A place has its row's ticket and dishes, and shows the rest just to its owner or a coordinator.
pub spec fn Place.is_for(self, viewer: Viewer, stored: Private<Picks>) -> Bool {
  saved = inside(stored) else return false
  may_see = viewer.is_coordinator or stored.owner == viewer.id
  @ticket == saved.ticket
    and @dish_ids == saved.choices.map(choice => choice.dish_id)
    and if @occupant is some(occupant) {
      may_see and occupant.person_id == stored.owner and occupant.picks == saved
    } else {
      not may_see
    }
}

pub fn place(viewer: Viewer, stored: Private<Picks>) -> Place {
  claim result.is_for(viewer, stored)

  saved = stored.read(private_rows.read_as(stored.owner)) else panic("its owner may read it")
  Place {
    ticket: saved.ticket,
    dish_ids: picks.dish_ids(saved.choices),
    occupant: open(viewer, stored)
      .map(visible => Occupant { person_id: stored.owner, picks: visible }),
  }
}

// Everyone who has picked, in the order that they submitted.
pub fn line(db: State, viewer: Viewer, lunch_id: Str) -> List<Place> {
  claim every index in 1..result.size { result[index - 1].ticket <= result[index].ticket }

  // Nobody is left out, made up or there twice.
  claim every person_id: Text {
    if db.picks.row((lunch_id, person_id)) is some(stored) {
      any found in result { found.is_for(viewer, stored) }
    }
  }

  claim every found in result {
    any (key, stored) in db.picks.entries() { key.0 == lunch_id and found.is_for(viewer, stored) }
  }

  claim result.size == db.picks.count_in(:under(lunch_id))
  claim if db.is_valid() and viewer.is_coordinator {
    result.all_distinct(it => it.occupant?.person_id)
  }

  rows = db.picks.all().under(lunch_id).to_list()
  places = rows.map(((_, stored)) => place(viewer, stored))
  prove rows.all_distinct(row => row.0)
  prove every (key, stored) in rows {
    key.0 == lunch_id and identical(db.picks.row(key), some(stored))
  }

  prove if db.is_valid() and viewer.is_coordinator {
    every index, row in rows { places[index].occupant?.person_id == row.0.1 }
  }

  prove if db.is_valid() and viewer.is_coordinator {
    places.all_distinct(it => it.occupant?.person_id)
  }

  places.sorted_by(it => it.ticket)
}

// ## Bills

pub spec fn saved_bill(db: State, key: (Text, Text)) -> Bill? { inside(try db.bills.row(key)) }

pub fn bill(db: State, viewer: Viewer, lunch_id: Str, person_id: Str) -> Bill? {
  open(viewer, try db.bills.get((lunch_id, person_id)))
}

// ## Tabs
// A coworker sees only their own, even if they once were the coordinator to whom another is owed.

pub spec fn saved_entry(db: State, key: (Text, Text, Int)) -> Entry? {
  inside(try db.entries.row(key))
}

// Whose tab a payment was moved to or from. Even that there is such a tab is private.
pub fn person_at(viewer: Viewer, link: Link) -> Text? {
  if viewer.is_coordinator { link.person_id } else { none }
}

// The person and the coordinator of each tab that has a bill or an entry.
pub fn tab_ids(db: State, viewer: Viewer) -> Set<(Text, Text)> {
  (bill_keys, entry_keys) = if viewer.is_coordinator {
    (db.bills.all().keys(), db.entries.all().keys())
  } else {
    (
      db.bills.all_with_key(it => it.person, viewer.id).keys(),
      db.entries.all().under(viewer.id).keys(),
    )
  }

  var ids = Set<(Text, Text)>()
  for (lunch_id, person_id) in bill_keys {
    collector_id = db.lunches.read(lunch_id, it => it.collector_id()) else panic("lunches stay")
    if person_id != collector_id { ids.add((person_id, collector_id)) }
  }

  for (person_id, collector_id, _) in entry_keys { ids.add((person_id, collector_id)) }
  ids
}

// Returns none if the viewer may not see it. Nobody has one with themselves.
pub fn ledger(db: State, viewer: Viewer, person_id: Str, collector_id: Str) -> Ledger? {
  claim (result is not none)
    == (person_id != collector_id and (viewer.is_coordinator or person_id == viewer.id))

  claim if db.is_valid() and result is some(found) {
    are_bills_of(db, person_id, collector_id, found.bills)
  }

  claim if result is some(found) { are_entries_of(db, person_id, collector_id, found.entries) }

  if person_id == collector_id or not (viewer.is_coordinator or person_id == viewer.id) {
    return none
  }

  Ledger {
    bills: bills_on_tab(db, viewer, person_id, collector_id),
    entries: entries(db, viewer, person_id, collector_id),
  }
}

// The same for a tab that a request names. To a coordinator, any two accounts have an empty one.
pub fn tab(db: State, viewer: Viewer, person_id: Str, collector_id: Str) -> Ledger {
  claim if succeeds { ledger(db, viewer, person_id, collector_id) == result }
  claim succeeds
    == (ledger(db, viewer, person_id, collector_id) is some(saved)
      and (saved.bills.size + saved.entries.size > 0
        or (viewer.is_coordinator
          and db.names.row(person_id) is not none
          and db.names.row(collector_id) is not none)))

  may_be_new = viewer.is_coordinator and db.names.has(person_id) and db.names.has(collector_id)
  if ledger(db, viewer, person_id, collector_id) is some(found)
      and (may_be_new or not found.is_empty()) {
    return found
  }

  fail calls.not_found("There's no such tab.")
}

// Each of their bills to this coordinator is there, oldest first, and no other bill is.
spec fn are_bills_of(db: State, person_id: Text, collector_id: Text, bills: [TabBill]) -> Bool {
  (every billed in bills {
    db.lunches.row(billed.lunch_id)?.collector_id() == collector_id
      and saved_bill(db, (billed.lunch_id, person_id))?.due == billed.due
  })
    and (every lunch_id: Text {
      if db.lunches.row(lunch_id)?.collector_id() == collector_id
          and db.bills.row((lunch_id, person_id)) is not none {
        any billed in bills { billed.lunch_id == lunch_id }
      }
    })
    and every later in 0..bills.size {
      every earlier in 0..later {
        is_no_later(db.lunches, bills[earlier].lunch_id, bills[later].lunch_id)
      }
    }
}

spec fn is_no_later(lunches: Lunches, lunch_id: Text, other_id: Text) -> Bool {
  lunches.row(lunch_id) is some(one)
    and lunches.row(other_id) is some(other)
    and one.menu.day() <= other.menu.day()
}

spec fn are_entries_of(db: State, person_id: Text, collector_id: Text, found: [Entry]) -> Bool {
  found.size == db.entries.count_in(:under((person_id, collector_id)))
    and every number, listed in found {
      saved_entry(db, (person_id, collector_id, number)) == listed
    }
}

// Their ids, oldest first.
fn lunches_owed_to(lunches: Lunches, collector_id: Str) -> List<Text> {
  claim every id in result { lunches.row(id)?.collector_id() == collector_id }
  claim every id: Text {
    if lunches.row(id)?.collector_id() == collector_id { result.has(id) }
  }

  claim every later in 0..result.size {
    every earlier in 0..later { is_no_later(lunches, result[earlier], result[later]) }
  }

  lunches.all_by(it => it.collector_and_day).under(collector_id).keys()
}

fn bills_on_tab(db: State, viewer: Viewer, person_id: Str, collector_id: Str) -> List<TabBill> {
  claim if db.is_valid() and (viewer.is_coordinator or person_id == viewer.id) {
    are_bills_of(db, person_id, collector_id, result)
  }

  // A proof doesn't know that a walk in an index's order finds each row just once.
  tested claim result.all_distinct(billed => billed.lunch_id)

  lunch_ids = lunches_owed_to(db.lunches, collector_id)
  lunch_ids
    .map(lunch_id => bill(db, viewer, lunch_id, person_id)
      .map(it => TabBill { lunch_id, due: it.due }))
    .filter_map(found => found)
}

fn entries(db: State, viewer: Viewer, person_id: Str, collector_id: Str) -> List<Entry> {
  claim are_entries_of(db, person_id, collector_id, result)

  entry_rows(db, viewer, person_id, collector_id)
    .map(found => copy (found else panic("they have no gaps, and the viewer may see this tab")))
}

fn entry_rows(db: State, viewer: Viewer, person_id: Str, collector_id: Str) -> List<Entry?> {
  numbers = List.filled_by(db.entries.count_under((person_id, collector_id)), number => number)
  numbers.map(number => open(viewer, try db.entries.get((person_id, collector_id, number))))
}

// Whether the viewer's own tab is read from the same rows in both.
pub spec fn reads_alike(one: State, other: State, viewer: Viewer, collector_id: Text) -> Bool {
  identical(
    bills_on_tab(one, viewer, viewer.id, collector_id),
    bills_on_tab(other, viewer, viewer.id, collector_id),
  )
    and identical(
      entry_rows(one, viewer, viewer.id, collector_id),
      entry_rows(other, viewer, viewer.id, collector_id),
    )
}
