// What a coordinator sees and does while they're on the phone to the restaurant.
import calls { Seen }
import unicode
import server/backend { Staff }
import ../share/money { Money }
import ./access
import ./account
import ./lunch { Lunch }
import ./menu { DishId, Menu }
import ./order { Meal, OrderLine, Outcome, Serving }
import ./portions { Portions }
import ./roles { Role }
import ./state { State }

// Someone who isn't getting their first choice. `missed` has the names of the dishes that ran out.
pub data Fallback { key person_id: Text, name: Text, missed: List<Text>, meal: Meal? }

// `picked` has every dish that's someone's first choice or backup. `is_covering` is whether placing
// the order would have everyone pay the viewer, and not the poster.
pub data CallSheet {
  lines: List<OrderLine>,
  picked: List<DishId>,
  fallbacks: List<Fallback>,
  extra: Money,
  is_covering: Bool,
}

export query sheet(staff: Staff, db: State, id: Text) -> CallSheet {
  claim if succeeds {
    db.lunches.row(id) is some(saved)
      and is_whole_order(result.lines, saved, access.line(db, access.coordinator(staff), id))
  }

  viewer = access.coordinator(staff)
  lunch = access.lunch(db, viewer, id)
  line = access.line(db, viewer, id)
  outcome = Outcome(lunch, line)
  lines = outcome.lines(lunch.menu)
  prove every serving in outcome.servings {
    if serving.meal is some(meal) { order.is_asked_for(meal.dish.id, meal.note, lines) }
  }

  CallSheet {
    lines,
    picked: lunch.menu.dishes
      .map(dish => dish.id)
      .filter(dish_id => order.is_picked(dish_id, line)),
    fallbacks: outcome.servings.filter_map(serving => fallback_of(db, lunch.menu, serving)),
    extra: lunch.extra,
    is_covering: lunch.would_be_covered_by(viewer.id),
  }
}

// The list has as many of each dish as were shared out, and each person's note for the one they
// get.
spec fn is_whole_order(lines: [OrderLine], lunch: Lunch, line: [access.Place]) -> Bool {
  shares = portions.share_out(line.map(place => place.dish_ids), lunch.limits)
  lines.all_distinct(asked => asked.dish_id)
    and (every asked in lines { asked.count == shares.count(it => it == asked.dish_id) })
    and every index, place in line {
      if shares[index] is some(dish_id) {
        place.occupant is some(occupant) and any choice in occupant.picks.choices {
          choice.dish_id == dish_id
            and order.is_asked_for(dish_id, unicode.trim(choice.note), lines)
        }
      }
    }
}

fn fallback_of(db: State, menu: Menu, serving: Serving) -> Fallback? {
  Serving { person_id, picks, meal, .. } = serving
  if meal?.rank == 0 { return none }
  ran_out = picks.choices[..(meal?.rank else picks.choices.size)]
  missed = ran_out.map(choice => {
    Text(menu.dish(choice.dish_id)?.name else panic("a picked dish stays on the menu"))
  })

  Fallback { person_id, name: account.name_of(db, person_id), missed, meal }
}

// A limit of 0 is sold out, and none is plenty. `seen` is the limit that this one replaces.
export mutation set_limit(
  staff: Staff,
  edit db: State,
  id: Text,
  dish_id: DishId,
  seen: Seen<Portions?>,
  limit: Portions?,
) {
  // Until the order is placed, a limit is saved as it was sent, and the other dishes keep theirs.
  claim if staff.role >= Role.coordinator.rank()
      and (old db).lunches.row(id) is some(was)
      and was.stage is :posted | :reopened
      and was.menu.has(dish_id)
      and seen.value == was.limits.get(dish_id) {
    succeeds and db.lunches.row(id) is some(now) and every each_id: DishId {
      now.limits.get(each_id) == if each_id == dish_id { limit } else { was.limits.get(each_id) }
    }
  }

  // Nobody replaces a limit that they haven't seen, and nothing else about any lunch changes.
  claim if succeeds {
    (old db).lunches.row(id) is some(was)
      and seen.value == was.limits.get(dish_id)
      and db.lunches.row(id) is some(now)
      and now == Lunch { ..was, limits: now.limits }
      and db.lunches.differs_only_at((old db).lunches, id)
  }

  var lunch = access.lunch(db, access.coordinator(staff), id)
  lunch.check_is_undecided()
  if not lunch.menu.has(dish_id) { fail calls.invalid("That dish is no longer on the menu.") }
  seen.check_unchanged(
    lunch.limits.get(dish_id),
    "That dish has just changed. Check it, and try again.",
  )
  if limit is some(portions) {
    lunch.limits[dish_id] = portions
  } else {
    _ = lunch.limits.swap_remove(dish_id)
  }

  db.lunches.put(id, lunch)
}
