// What's still owed, from every lunch.
import fields
import server/backend { User }
import ../share/money { Money }
import ./access
import ./account
import ./payments { BillView, bill_view }
import ./state { State }

// `balance` is below zero if a refund is due.
pub data Debt {
  name: Text,
  is_mine: Bool,
  restaurant: Text,
  day: Moment,
  collector: Text,
  how_to_pay: Text,
  balance: Money,
  bill: BillView,
}

pub Debt is fields.Fields

// Every bill that the user may see and that isn't settled, however old, and oldest first.
export query unsettled(user: User, db: State) -> List<Debt> {
  viewer = access.viewer(user)
  debts = access.unsettled(db, viewer).map(((lunch_id, person_id)) => {
    bill = bill_view(db, viewer, lunch_id, person_id) else panic("they may see these bills")
    lunch = access.lunch(db, viewer, lunch_id)
    Debt {
      name: account.name_of(db, person_id),
      is_mine: person_id == viewer.id,
      restaurant: lunch.menu.restaurant,
      day: lunch.menu.day(),
      collector: account.name_of(db, lunch.collector_id()),
      how_to_pay: lunch.menu.how_to_pay,
      balance: bill.due - bill.paid,
      bill,
    }
  })

  debts.sorted_by(debt => debt.day)
}
