// The lunches that have been posted, as everyone in the office sees them.
import server/backend { Now, User }
import ./access
import ./state { State }

pub data Listing { key id: Text, restaurant: Text, cutoff: Moment }

// A lunch stays on the first screen for the rest of its day, whatever the office's time zone.
const time_on_first_screen = 12h

// Today's lunches and any that are still to come, soonest first.
export query current(user: User, now: Now, db: State) -> List<Listing> {
  access.lunches_since(db, access.viewer(user), now - time_on_first_screen).map(((id, lunch)) => {
    Listing { id, restaurant: lunch.menu.restaurant, cutoff: lunch.menu.cutoff }
  })
}
