// Every lunch that there has been, and what the user had.
import fields
import extra/data_table { Query, ServerPage }
import server/backend { Now, User }
import ../share/money { Money }
import ./access { Viewer }
import ./lunch { Lunch, Phase }
import ./order { Outcome }
import ./state { State }

// `dish` and `cost` are the user's own, and are none unless a lunch was ordered for them.
pub data PastLunch {
  key id: Text,
  day: Moment,
  restaurant: Text,
  phase: Phase,
  dish: Text?,
  cost: Money?,
}

pub PastLunch is fields.Fields

// The newest comes first.
export query page(user: User, now: Now, db: State, query: Query) -> ServerPage<PastLunch> {
  viewer = access.viewer(user)
  total = access.lunch_count(db, viewer)
  skipped = min(query.offset(), total)
  lunches = access.latest_lunches(db, viewer, skipped + query.limit())
  rows = lunches[skipped..].map(((id, lunch)) => summary(db, viewer, now, id, lunch))
  ServerPage { rows, total, query }
}

fn summary(db: State, viewer: Viewer, now: Moment, id: Str, lunch: Lunch) -> PastLunch {
  serving = Outcome(lunch, access.line(db, viewer, id)).serving_for(viewer.id)
  meal = if lunch.stage is :ordered { serving?.meal } else { none }
  PastLunch {
    id,
    day: lunch.menu.day(),
    restaurant: lunch.menu.restaurant,
    phase: lunch.phase(now),
    dish: meal.map(it => Text(it.dish.name)),
    cost: if meal is none { none } else { access.bill(db, viewer, id, viewer.id)?.due },
  }
}
