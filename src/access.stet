// Who may see and do what. Queries and mutations get their rows from these functions, and don't
// test the user themselves.
import calls
import server/backend { Staff, User }
import ./lunch { Lunch }
import ./roles { Role }
import ./state { State }

// A caller who has been let in. Only this module can make one, so an export can't skip the check,
// or ask as someone else.
pub check Viewer { pub readonly id: Text, pub readonly is_coordinator: Bool }

pub fn viewer(user: User) -> Viewer {
  claim succeeds == (user.role >= Role.coworker.rank())
  claim if succeeds {
    result.id == user.id and result.is_coordinator == (user.role >= Role.coordinator.rank())
  }

  if user.role < Role.coworker.rank() {
    fail calls.forbidden("A lunch coordinator has to let you in first.").with_code("waiting")
  }

  Viewer { id: user.id, is_coordinator: user.role >= Role.coordinator.rank() }
}

pub fn coordinator(staff: Staff) -> Viewer { viewer(User.of_staff(staff)) }

// ## Lunches
// Everyone who has been let in may see every lunch.

pub fn lunch(db: State, _viewer: Viewer, id: Str) -> Lunch {
  db.lunches.get(id) else fail calls.not_found("There's no such lunch.")
}

// The lunches whose cutoff is after `since`, soonest first, with their ids.
pub fn lunches_since(db: State, _viewer: Viewer, since: Moment) -> List<(Text, Lunch)> {
  db.lunches.all_by(it => it.cutoff).after(since).to_list()
}
