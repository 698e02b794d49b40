// How a coworker submits their picks. Nothing here takes a person, so they can only be their own.
import calls { Edit, Seen }
import server/backend { Tx, User }
import server/private_rows { Private }
import ./access { Viewer }
import ./lunch { Lunch }
import ./menu { Dishes }
import ./picks { Choices, Picks, dish_ids }
import ./state { State }

// `dishes_seen` keeps someone from picking by a name or a price that has since been changed.
export mutation submit(
  user: User,
  edit db: State,
  edit tx: Tx,
  id: Text,
  dishes_seen: Seen<Dishes>,
  change: Edit<Choices>,
) -> Choices {
  viewer = access.viewer(user)
  menu = open_lunch(db, viewer, id, tx.now).menu
  dishes_seen.check_unchanged(menu.dishes, "The menu has just changed. Check it, and try again.")

  saved = access.own_picks(db, viewer, id)
  choices = change.over(saved?.choices else [])
  if choices.is_empty() { fail calls.invalid("Pick a dish first.") }
  if not choices.all(choice => menu.has(choice.dish_id)) {
    fail calls.invalid("One of your picks is no longer on the menu. Remove it, and try again.")
  }

  picks = if saved is some(earlier) and dish_ids(earlier.choices) == dish_ids(choices) {
    Picks { ..earlier, choices }
  } else {
    db.last_ticket += 1
    Picks { ticket: db.last_ticket, submitted_at: tx.now, choices }
  }

  db.picks.put((id, viewer.id), Private(viewer.id, picks))
  choices
}

export mutation withdraw(user: User, edit db: State, edit tx: Tx, id: Text, seen: Seen<Choices>) {
  viewer = access.viewer(user)
  _ = open_lunch(db, viewer, id, tx.now)
  saved = access.own_picks(db, viewer, id) else return
  seen.check_unchanged(saved.choices)
  db.picks.remove((id, viewer.id))
}

fn open_lunch(db: State, viewer: Viewer, id: Str, now: Moment) -> Lunch {
  lunch = access.lunch(db, viewer, id)
  match lunch.phase(now) {
    :picking => lunch
    :canceled => fail calls.invalid("This lunch has been canceled.")
    :calling | :ordered =>
      fail calls.invalid("The cutoff has passed, so your picks weren't changed.")
  }
}
