// Who may see and do what. Queries and mutations get their rows from these functions, and don't
// test the user themselves.
import server/backend { User }
import ./lunch { Lunch }
import ./state { State }

// The lunches whose cutoff is after `since`, soonest first, with their ids.
pub fn lunches_since(db: State, _user: User, since: Moment) -> List<(Text, Lunch)> {
  db.lunches.all_by(it => it.cutoff).after(since).to_list()
}
