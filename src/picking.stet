// How a coworker submits their picks. Nothing here takes a person, so they can only be their own.
import calls { Edit, Seen }
import server/backend { Tx, User }
import server/private_rows { Private }
import ./access { Viewer }
import ./lunch { Lunch }
import ./menu { Dishes }
import ./picks { Choices, Picks, dish_ids }
import ./roles { Role }
import ./state { State }

// `dishes_seen` keeps someone from picking by a name or a price that has since been changed.
export mutation submit(
  user: User,
  edit db: State,
  edit tx: Tx,
  id: Text,
  dishes_seen: Seen<Dishes>,
  change: Edit<Choices>,
) -> Choices {
  spec earlier_picks = access.saved_picks(old db, (id, user.id))
  spec earlier_choices = earlier_picks?.choices else []

  // Picks from the menu that come in time, from a page that's up to date, are never refused.
  claim if (old db).is_valid()
      and (old db).lunches.row(id) is some(lunch)
      and may_pick(user, lunch, old tx.now)
      and dishes_seen.value == lunch.menu.dishes
      and change.over(earlier_choices) returns sent
      and sent.size > 0
      and sent.all(choice => lunch.menu.has(choice.dish_id)) {
    succeeds
  }

  // They're saved as they were sent, and keep their place in line if only the notes have changed.
  claim if succeeds and (old db).is_valid() {
    access.saved_picks(db, (id, user.id)) is some(now)
      and now.choices == change.over(earlier_choices)
      and now.choices == result
      and if dish_ids(earlier_choices) == dish_ids(result) { earlier_picks?.ticket == now.ticket }
  }

  // Each is saved with the price that was on their page, even if only the notes have changed.
  claim if succeeds {
    access.saved_picks(db, (id, user.id)) is some(now) and every rank, choice in now.choices {
      any dish in dishes_seen.value {
        dish.id == choice.dish_id and now.prices.get(rank) == dish.price
      }
    }
  }

  claim leaves_other_picks(old db, db, (id, user.id))

  viewer = access.viewer(user)
  menu = open_lunch(db, viewer, id, tx.now).menu
  dishes_seen.check_unchanged(menu.dishes, "The menu has just changed. Check it, and try again.")

  saved = access.own_picks(db, viewer, id)
  choices = change.over(saved?.choices else [])
  if choices.is_empty() { fail calls.invalid("Pick a dish first.") }
  if not choices.all(choice => menu.has(choice.dish_id)) {
    fail calls.invalid("One of your picks is no longer on the menu. Remove it, and try again.")
  }

  prices = choices.map(choice => menu.dish(choice.dish_id)?.price else panic("it's on the menu"))
  picks = if saved is some(earlier) and dish_ids(earlier.choices) == dish_ids(choices) {
    Picks { ..earlier, choices, prices }
  } else {
    db.last_ticket += 1
    Picks { ticket: db.last_ticket, submitted_at: tx.now, choices, prices }
  }

  db.picks.put((id, viewer.id), Private(viewer.id, picks))
  choices
}

export mutation withdraw(user: User, edit db: State, edit tx: Tx, id: Text, seen: Seen<Choices>) {
  claim if (old db).is_valid()
      and (old db).lunches.row(id) is some(lunch)
      and may_pick(user, lunch, old tx.now)
      and access.saved_picks(old db, (id, user.id))?.choices == seen.value {
    succeeds and db.picks.row((id, user.id)) is none
  }

  claim leaves_other_picks(old db, db, (id, user.id))

  viewer = access.viewer(user)
  _ = open_lunch(db, viewer, id, tx.now)
  saved = access.own_picks(db, viewer, id) else return
  seen.check_unchanged(saved.choices)
  db.picks.remove((id, viewer.id))
}

spec fn may_pick(user: User, lunch: Lunch, now: Moment) -> Bool {
  user.role >= Role.coworker.rank() and lunch.stage == :posted and now < lunch.menu.cutoff
}

spec fn leaves_other_picks(was: State, db: State, key: (Text, Text)) -> Bool {
  every other: (Text, Text) {
    other == key or identical(db.picks.row(other), was.picks.row(other))
  }
}

fn open_lunch(db: State, viewer: Viewer, id: Str, now: Moment) -> Lunch {
  lunch = access.lunch(db, viewer, id)
  match lunch.phase(now) {
    :picking => lunch
    :canceled => fail calls.invalid("This lunch has been canceled.")
    :calling | :ordered =>
      fail calls.invalid("The cutoff has passed, so your picks weren't changed.")
  }
}
