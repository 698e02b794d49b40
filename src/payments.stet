// Handing out the food and collecting the money. The app only records payments, and makes none.
import calls { Seen }
import fields
import server/backend { Staff }
import server/private_rows { Private }
import ../share/money { Money }
import ./access { Viewer }
import ./account
import ./bill { Bill }
import ./order { Outcome }
import ./roles { Role }
import ./state { State }

// The most that a bill can be is the highest price, and as much again for delivery.
pub type Payment = Money where 0 <= it <= 19_998

pub data BillView { lunch_id: Text, person_id: Text, due: Money, paid: Money }

// `dish` is none for someone with no lunch, and `bill` until the order has been placed.
pub data Diner {
  key id: Text,
  place: Int,
  name: Text,
  dish: Text?,
  note: Text,
  bill: BillView?,
  is_collector: Bool,
}

pub BillView is fields.Fields
pub Diner is fields.Fields

// Everyone in line, in order.
export query diners(staff: Staff, db: State, id: Text) -> List<Diner> {
  viewer = access.coordinator(staff)
  lunch = access.lunch(db, viewer, id)
  Outcome(lunch, access.line(db, viewer, id)).servings.map(serving => {
    meal = if lunch.stage is :canceled { none } else { serving.meal }
    Diner {
      id: serving.person_id,
      place: serving.place,
      name: account.name_of(db, serving.person_id),
      dish: meal.map(it => Text(it.dish.name)),
      note: meal?.note else "",
      bill: bill_view(db, viewer, id, serving.person_id),
      is_collector: serving.person_id == lunch.collector_id(),
    }
  })
}

// `paid` is all that they've paid for this lunch, so a payment can't be counted twice.
export mutation record(staff: Staff, edit db: State, seen: Seen<BillView>, paid: Payment) {
  spec key = (seen.value.lunch_id, seen.value.person_id)

  // A payment is taken just if the bill is as the coordinator saw it, and isn't the collector's.
  claim if staff.role >= Role.coordinator.rank() and (old db).lunches.row(key.0) is some(lunch) {
    succeeds
      == (key.1 != lunch.collector_id()
        and access.saved_bill(old db, key) == Bill { due: seen.value.due, paid: seen.value.paid })
  }

  // It's saved on that bill, and on no other.
  claim if succeeds {
    access.saved_bill(db, key) == Bill { due: seen.value.due, paid }
      and db.bills.differs_only_at((old db).bills, key)
  }

  viewer = access.coordinator(staff)
  BillView { lunch_id, person_id, .. } = seen.value
  saved =
    bill_view(db, viewer, lunch_id, person_id) else fail calls.not_found("There's no such bill.")
  seen.check_unchanged(saved, "That bill has just changed. Check it, and try again.")
  if person_id == access.lunch(db, viewer, lunch_id).collector_id() {
    fail calls.invalid("They paid the restaurant, so they owe nothing.")
  }

  db.bills.put((lunch_id, person_id), Private(person_id, Bill { due: saved.due, paid }))
}

pub fn bill_view(db: State, viewer: Viewer, lunch_id: Str, person_id: Str) -> BillView? {
  Bill { due, paid } = try access.bill(db, viewer, lunch_id, person_id)
  BillView { lunch_id, person_id, due, paid }
}
