// Who may see and do what. Queries and mutations get their rows from these functions, and don't
// test the user themselves.
//
//                               A coworker     A coordinator
//   Lunches and their menus     all            all
//   Picks, bills and entries    their own      everyone's
//   The other end of a move     no             yes
//
// Someone who hasn't been let in gets no Viewer, and so sees none of these.
import calls
import server/backend { Staff, User }
import server/private_rows { Private }
import ./bill { Bill }
import ./entry { Entry, Link }
import ./lunch { Lunch }
import ./menu { DishId }
import ./picks { Picks }
import ./roles { Role }
import ./state { State }

// A caller who has been let in. Only this module can make one, so an export can't skip the check,
// or ask as someone else.
pub check Viewer { pub readonly id: Text, pub readonly is_coordinator: Bool }

pub fn viewer(user: User) -> Viewer {
  claim succeeds == (user.role >= Role.coworker.rank())
  claim if succeeds {
    result.id == user.id and result.is_coordinator == (user.role >= Role.coordinator.rank())
  }

  if user.role < Role.coworker.rank() {
    fail calls.forbidden("A lunch coordinator has to let you in first.").with_code("waiting")
  }

  Viewer { id: user.id, is_coordinator: user.role >= Role.coordinator.rank() }
}

// An order that was placed by a lesser viewer would leave out everyone else's lunch.
pub fn coordinator(staff: Staff) -> Viewer {
  claim succeeds == (staff.role >= Role.coordinator.rank())
  claim if succeeds { result.is_coordinator }

  roles.check_at_least(staff.role, :coordinator)
  viewer(User.of_staff(staff))
}

// What's in a private row. Only a claim can call this.
pub spec fn inside<T: Copy + Owned>(stored: Private<T>) -> T? {
  stored.read(private_rows.read_as(stored.owner))
}

// Returns what's in a private row, or none if the viewer may not see it.
pub fn open<T: Copy + Owned>(viewer: Viewer, stored: Private<T>) -> T? {
  claim (result is not none) == (viewer.is_coordinator or stored.owner == viewer.id)
  claim result is none or identical(result, inside(stored))

  stored.read(private_rows.read_as(if viewer.is_coordinator { stored.owner } else { viewer.id }))
}

// ## Lunches
// Everyone who has been let in may see every lunch.

pub fn lunch(db: State, _viewer: Viewer, id: Str) -> Lunch {
  db.lunches.get(id) else fail calls.not_found("There's no such lunch.")
}

// The lunches that are dated after `since`, soonest first, with their ids.
pub fn lunches_since(db: State, _viewer: Viewer, since: Moment) -> List<(Text, Lunch)> {
  db.lunches.all_by(it => it.day).after(since).to_list()
}

pub fn lunch_count(db: State, _viewer: Viewer) -> Size { db.lunches.size() }

// The latest date comes first.
pub fn latest_lunches(db: State, _viewer: Viewer, count: Int) -> List<(Text, Lunch)> {
  db.lunches.all_by(it => it.day).reversed().limit(count).to_list()
}

// The last to be posted comes first, whatever its date.
pub fn last_posted(db: State, _viewer: Viewer, count: Int) -> List<Lunch> {
  db.lunches.all().reversed().limit(count).values()
}

pub fn own_last_posted(db: State, viewer: Viewer) -> Lunch? {
  db.lunches.all_with_key(it => it.poster, viewer.id).reversed().limit(1).values().first()
}

// ## Picks

pub spec fn saved_picks(db: State, key: (Text, Text)) -> Picks? { inside(try db.picks.row(key)) }

pub spec fn has_been_picked(db: State, lunch_id: Str, dish_id: DishId) -> Bool {
  any (key, stored) in db.picks.entries() {
    key.0 == lunch_id
      and inside(stored) is some(saved)
      and saved.choices.any(it => it.dish_id == dish_id)
  }
}

pub fn own_picks(db: State, viewer: Viewer, lunch_id: Str) -> Picks? {
  open(viewer, try db.picks.get((lunch_id, viewer.id)))
}

pub data Occupant { person_id: Text, picks: Picks }

// A place in line. Everyone's lunch depends on the dishes that were picked ahead of them, but who
// is in the place, and their notes, are none unless the viewer may see them.
pub data Place { ticket: Int, dish_ids: List<DishId>, occupant: Occupant? }

// A place has its row's ticket and dishes, and shows the rest just to its owner or a coordinator.
pub spec fn Place.is_for(self, viewer: Viewer, stored: Private<Picks>) -> Bool {
  saved = inside(stored) else return false
  may_see = viewer.is_coordinator or stored.owner == viewer.id
  @ticket == saved.ticket
    and @dish_ids == saved.choices.map(choice => choice.dish_id)
    and if @occupant is some(occupant) {
      may_see and occupant.person_id == stored.owner and occupant.picks == saved
    } else {
      not may_see
    }
}

pub fn place(viewer: Viewer, stored: Private<Picks>) -> Place {
  claim result.is_for(viewer, stored)

  saved = stored.read(private_rows.read_as(stored.owner)) else panic("its owner may read it")
  Place {
    ticket: saved.ticket,
    dish_ids: picks.dish_ids(saved.choices),
    occupant: open(viewer, stored)
      .map(visible => Occupant { person_id: stored.owner, picks: visible }),
  }
}

// Everyone who has picked, in the order that they submitted.
pub fn line(db: State, viewer: Viewer, lunch_id: Str) -> List<Place> {
  claim every index in 1..result.size { result[index - 1].ticket <= result[index].ticket }

  // Nobody is left out, made up or there twice.
  claim every person_id: Text {
    if db.picks.row((lunch_id, person_id)) is some(stored) {
      any found in result { found.is_for(viewer, stored) }
    }
  }

  claim every found in result {
    any (key, stored) in db.picks.entries() { key.0 == lunch_id and found.is_for(viewer, stored) }
  }

  claim result.size == db.picks.count_in(:under(lunch_id))
  claim if db.is_valid() and viewer.is_coordinator {
    result.all_distinct(it => it.occupant?.person_id)
  }

  rows = db.picks.all().under(lunch_id).to_list()
  places = rows.map(((_, stored)) => place(viewer, stored))
  prove rows.all_distinct(row => row.0)
  prove every (key, stored) in rows {
    key.0 == lunch_id and identical(db.picks.row(key), some(stored))
  }

  prove if db.is_valid() and viewer.is_coordinator {
    every index, row in rows { places[index].occupant?.person_id == row.0.1 }
  }

  prove if db.is_valid() and viewer.is_coordinator {
    places.all_distinct(it => it.occupant?.person_id)
  }

  places.sorted_by(it => it.ticket)
}

// ## Bills

pub spec fn saved_bill(db: State, key: (Text, Text)) -> Bill? { inside(try db.bills.row(key)) }

pub fn bill(db: State, viewer: Viewer, lunch_id: Str, person_id: Str) -> Bill? {
  open(viewer, try db.bills.get((lunch_id, person_id)))
}

// The key of each bill that the viewer may see.
pub fn bill_keys(db: State, viewer: Viewer) -> List<(Text, Text)> {
  if viewer.is_coordinator { return db.bills.all().keys() }
  db.bills.all_with_key(it => it.person, viewer.id).keys()
}

// ## Tabs
// A coworker sees only their own, even if they once were the coordinator to whom another is owed.

pub spec fn saved_entry(db: State, key: (Text, Text, Int)) -> Entry? {
  inside(try db.entries.row(key))
}

pub fn may_see_tabs_of(viewer: Viewer, person_id: Str) -> Bool {
  viewer.is_coordinator or person_id == viewer.id
}

// A coordinator goes to a tab's empty statement to open it.
pub fn may_see_empty_tabs(viewer: Viewer) -> Bool { viewer.is_coordinator }

pub fn entry(db: State, viewer: Viewer, key: (Text, Text, Int)) -> Entry? {
  open(viewer, try db.entries.get(key))
}

// The key of each entry that the viewer may see.
pub fn entry_keys(db: State, viewer: Viewer) -> List<(Text, Text, Int)> {
  if viewer.is_coordinator { return db.entries.all().keys() }
  db.entries.all().under(viewer.id).keys()
}

// Whose tab a payment was moved to or from. Even that there is such a tab is private.
pub fn person_at(viewer: Viewer, link: Link) -> Text? {
  if viewer.is_coordinator { link.person_id } else { none }
}
