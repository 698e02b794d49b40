// The list by which a coordinator hands out the food, with each person's bill and tab.
import fields
import server/backend { Staff }
import ./access
import ./account
import ./order { Outcome }
import ./saved_tabs
import ./state { State }
import ./tabs { BillView, Tab }

// `dish` is none for someone with no lunch, `bill` until the order has been placed, and `tab` for
// the coordinator who is paid.
pub data Diner {
  key id: Text,
  place: Int,
  name: Text,
  dish: Text?,
  note: Text,
  bill: BillView?,
  tab: Tab?,
}

pub Diner is fields.Fields

// Everyone in line, in order.
export query diners(staff: Staff, db: State, id: Text) -> List<Diner> {
  viewer = access.coordinator(staff)
  lunch = access.lunch(db, viewer, id)
  Outcome(lunch, access.line(db, viewer, id)).servings.map(serving => {
    meal = if lunch.stage is :canceled { none } else { serving.meal }
    ledger = saved_tabs.ledger(db, viewer, serving.person_id, lunch.collector_id())
    Diner {
      id: serving.person_id,
      place: serving.place,
      name: account.name_of(db, serving.person_id),
      dish: meal.map(it => Text(it.dish.name)),
      note: meal?.note else "",
      bill: access.bill(db, viewer, id, serving.person_id).map(bill => BillView(id, bill, ledger)),
      tab: ledger.map(it => Tab(db, serving.person_id, lunch.collector_id(), it)),
    }
  })
}
