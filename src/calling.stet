// What a coordinator sees and does while they're on the phone to the restaurant.
import calls
import server/backend { Staff }
import ../share/money { Money }
import ./access
import ./account
import ./menu { DishId, Menu }
import ./order { Meal, OrderLine, Outcome, Serving }
import ./portions { Portions }
import ./state { State }

// Someone who isn't getting their first choice. `missed` has the names of the dishes that ran out.
pub data Fallback { key person_id: Text, name: Text, missed: List<Text>, meal: Meal? }

// `picked` has every dish that's someone's first choice or backup.
pub data CallSheet {
  lines: List<OrderLine>,
  picked: List<DishId>,
  fallbacks: List<Fallback>,
  extra: Money,
}

export query sheet(staff: Staff, db: State, id: Text) -> CallSheet {
  viewer = access.coordinator(staff)
  lunch = access.lunch(db, viewer, id)
  line = access.line(db, viewer, id)
  outcome = Outcome(lunch, line)
  CallSheet {
    lines: outcome.lines(lunch.menu),
    picked: lunch.menu.dishes
      .map(dish => dish.id)
      .filter(dish_id => order.is_picked(dish_id, line)),
    fallbacks: outcome.servings.filter_map(serving => fallback_of(db, lunch.menu, serving)),
    extra: lunch.extra,
  }
}

fn fallback_of(db: State, menu: Menu, serving: Serving) -> Fallback? {
  Serving { person_id, picks, meal, .. } = serving
  if meal?.rank == 0 { return none }
  ran_out = picks.choices[..(meal?.rank else picks.choices.size)]
  missed = ran_out.filter_map(choice => menu.dish(choice.dish_id)).map(dish => Text(dish.name))
  Fallback { person_id, name: account.name_of(db, person_id), missed, meal }
}

// A limit of 0 is sold out, and none is plenty.
export mutation set_limit(
  staff: Staff,
  edit db: State,
  id: Text,
  dish_id: DishId,
  limit: Portions?,
) {
  var lunch = access.lunch(db, access.coordinator(staff), id)
  lunch.check_is_undecided()
  if not lunch.menu.has(dish_id) { fail calls.invalid("That dish is no longer on the menu.") }
  if limit is some(portions) {
    lunch.limits[dish_id] = portions
  } else {
    _ = lunch.limits.swap_remove(dish_id)
  }

  db.lunches.put(id, lunch)
}
