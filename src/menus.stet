// How a coordinator posts a menu and corrects it.
import calls { Edit }
import unicode
import server/backend { Staff, Tx }
import ./access
import ./lunch { Lunch }
import ./menu
import ./order
import ./state { State }

pub type Menu = menu.Menu

export query one(staff: Staff, db: State, id: Text) -> Menu {
  access.lunch(db, access.coordinator(staff), id).menu
}

// What a new menu can start from: the last that was posted for each recent restaurant, and how this
// coordinator asked to be paid on the last one that they posted.
pub data Recent { menus: List<Menu>, how_to_pay: menu.Remark }

const lunches_to_look_back = 60
const restaurants_to_offer = 10

export query recent(staff: Staff, db: State) -> Recent {
  viewer = access.coordinator(staff)
  var menus = Map<Text, Menu>()
  for lunch in access.last_posted(db, viewer, lunches_to_look_back) {
    if menus.size == restaurants_to_offer { break }
    _ = menus.get_or_insert(unicode.name_key(lunch.menu.restaurant), lunch.menu)
  }

  own = access.own_last_posted(db, viewer)
  how_to_pay = own.map(lunch => lunch.cover?.posters_how_to_pay else lunch.menu.how_to_pay)
  Recent { menus: menus.values(), how_to_pay: how_to_pay else "" }
}

// Returns the new lunch's id.
export mutation post(_: Staff, edit db: State, edit tx: Tx, posted: Menu) -> Text {
  posted.check_names()
  posted.check_lunchtime()
  check_is_ahead(posted.cutoff, tx.now)
  id = tx.new_id()
  db.lunches.insert(id, Lunch { poster_id: tx.user_id, menu: posted })
  id
}

export mutation update(
  staff: Staff,
  edit db: State,
  edit tx: Tx,
  id: Text,
  change: Edit<Menu>,
) -> Menu {
  // The menu is saved as it was sent, and what has been marked as sold out stays so.
  claim if succeeds {
    (old db).lunches.row(id) is some(was)
      and db.lunches.row(id) == Lunch { ..was, menu: change.over(was.menu) }
  }

  viewer = access.coordinator(staff)
  var lunch = access.lunch(db, viewer, id)
  lunch.check_is_undecided()
  edited = change.over(lunch.menu)
  edited.check_names()
  line = access.line(db, viewer, id)
  prove every dish in lunch.menu.dishes {
    if access.has_been_picked(db, id, dish.id) { order.is_picked(dish.id, line) }
  }

  check_picked_dishes_stay(line, lunch.menu, edited)
  if edited.cutoff != lunch.menu.cutoff {
    if not lunch.is_open(tx.now) {
      fail calls.invalid("The cutoff has passed, so it can't be moved.", field: "cutoff")
    }

    check_is_ahead(edited.cutoff, tx.now)
  }

  edited.check_lunchtime()
  lunch.menu = edited
  db.lunches.put(id, lunch)
  edited
}

// Brings the cutoff forward to this moment, for when everyone has picked.
export mutation close_now(staff: Staff, edit db: State, edit tx: Tx, id: Text) {
  // Only the cutoff moves, so lunchtime stays where it is.
  claim if succeeds {
    (old db).lunches.row(id) is some(was)
      and db.lunches.row(id) is some(now)
      and now == Lunch { ..was, menu: Menu { ..was.menu, cutoff: now.menu.cutoff } }
  }

  var lunch = access.lunch(db, access.coordinator(staff), id)
  if not lunch.is_open(tx.now) { return }
  lunch.menu.cutoff = tx.now
  db.lunches.put(id, lunch)
}

fn check_is_ahead(cutoff: Moment, now: Moment) {
  if cutoff <= now {
    fail calls.invalid("That time has already passed.", field: "cutoff")
  }
}

fn check_picked_dishes_stay(line: [access.Place], saved: Menu, edited: Menu) {
  claim succeeds == every dish in saved.dishes {
    edited.dish(dish.id)?.name == dish.name or not order.is_picked(dish.id, line)
  }

  for dish in saved.dishes {
    if edited.dish(dish.id)?.name != dish.name and order.is_picked(dish.id, line) {
      fail calls.invalid(
        "Someone has picked {dish.name}, so it can't be removed or renamed. Mark it as sold out instead."
      )
    }
  }
}
