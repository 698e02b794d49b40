// What a coordinator sees and does while they're on the phone to the restaurant.
import calls
import server/backend { Staff }
import ./access
import ./account
import ./menu { DishId }
import ./order { Meal, OrderLine, Outcome }
import ./portions { Portions }
import ./state { State }

// Someone who isn't getting their first choice. `missed` has the names of the dishes that ran out.
pub data Fallback { key person_id: Text, name: Text, missed: List<Text>, meal: Meal? }

pub data CallSheet { lines: List<OrderLine>, fallbacks: List<Fallback> }

export query sheet(staff: Staff, db: State, id: Text) -> CallSheet {
  viewer = access.coordinator(staff)
  lunch = access.lunch(db, viewer, id)
  outcome = Outcome(lunch, access.line(db, viewer, id))
  fallbacks = outcome.servings.filter(serving => serving.meal?.rank != 0).map(serving => {
    choices = serving.picks.choices
    missed = choices[..(serving.meal?.rank else choices.size)]
    Fallback {
      person_id: serving.person_id,
      name: account.name_of(db, serving.person_id),
      missed: missed
        .filter_map(choice => lunch.menu.dish(choice.dish_id))
        .map(dish => "{dish.name}"),
      meal: serving.meal,
    }
  })

  CallSheet { lines: outcome.lines(lunch.menu), fallbacks }
}

// A limit of 0 is sold out, and none is plenty.
export mutation set_limit(
  staff: Staff,
  edit db: State,
  id: Text,
  dish_id: DishId,
  limit: Portions?,
) {
  var lunch = access.lunch(db, access.coordinator(staff), id)
  if not lunch.menu.has(dish_id) { fail calls.invalid("That dish is no longer on the menu.") }
  if limit is some(portions) {
    lunch.limits[dish_id] = portions
  } else {
    _ = lunch.limits.swap_remove(dish_id)
  }

  db.lunches.put(id, lunch)
}
